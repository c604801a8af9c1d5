// What each stage of the island looks like.
import ./climb { Stage }
import ./guides { Route }

// `mishap` is what happens on any of the wrong paths.
pub data Place { title: Str, routes: [Str; 4], mishap: Str }

pub fn route_name(stage: Stage, route: Route) -> Text { place(stage).routes[route] }

pub fn place(stage: Stage) -> Place {
  match stage {
    :landing => Place {
      title: "The Landing",
      routes: ["Reef", "Cove", "", ""],
      mishap: "The tide comes in behind you, and you swim back.",
    }
    :dunes => Place {
      title: "The Singing Dunes",
      routes: ["Crest", "Hollow", "Salt Flat", ""],
      mishap: "The sand swallows you to the waist, and keeps a boot.",
    }
    :mangroves => Place {
      title: "The Mangroves",
      routes: ["Boardwalk", "Creek", "", ""],
      mishap: "The log that you step on opens one eye.",
    }
    :jungle => Place {
      title: "The Green Dark",
      routes: ["Canopy", "Boar Run", "Thicket", ""],
      mishap: "Monkeys escort you back, and they aren't gentle.",
    }
    :falls => Place {
      title: "Thunder Falls",
      routes: ["Footbridge", "Ford", "", ""],
      mishap: "The river takes you down the quick way.",
    }
    :ruins => Place {
      title: "The Toppled City",
      routes: ["Arch", "Crypt", "Aqueduct", "Plaza"],
      mishap: "A flagstone clicks, and you run for your life.",
    }
    :crater => Place {
      title: "The Crater",
      routes: ["Rim", "Lava Tube", "", ""],
      mishap: "The ground coughs, and you leave without your eyebrows.",
    }
    :ridge => Place {
      title: "Cloud Ridge",
      routes: ["Saddle", "Scree", "Goat Track", ""],
      mishap: "The fog lifts just in time to show you the drop.",
    }
    :cliffs => Place {
      title: "The Harbor Cliffs",
      routes: ["Stair", "Ledge", "Sea Cave", ""],
      mishap: "The way ends in empty air and indignant gulls.",
    }
  }
}

test "every path of a stage has a name" {
  stage = each(Stage.all)
  expect place(stage).routes.count(name => not name.is_empty()) == stage.routes
}
