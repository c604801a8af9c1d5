// Links on the way to the save.
import file_details
import io
import server/scenarios
import ./machine {
  at_home, camp_at_the_second_fork, expect_refused, expect_shown, in_a_shell, quit,
  reach_the_second_fork, start, type_until,
}

const usual_folder: Path = "/h/.local/share/island-of-lying-guides"

test "a link out of the game's folder is refused, and --save opens its file" with scenarios {
  at_home(() => {
    quit(reach_the_second_fork(""))
    link: Path = "{usual_folder}/save"
    target: Path = if each(false, true) { "/h/sync/save" } else { "../../../sync/save" }
    in_a_shell(() => {
      io.make_folders("/h/sync")
      io.rename(link, "/h/sync/save")
      file_details.make_symlink(target, link)
    })

    for options in ["", "--save {link.display()}"] {
      expect_refused(options, "save can't be read as a save")
    }

    expect_shown(start("--save /h/sync/save", "THE CAMP"), [camp_at_the_second_fork])
  })
}

test "the game's whole folder can be a link, which is read and saved through" with scenarios {
  at_home(() => {
    quit(reach_the_second_fork(""))
    in_a_shell(() => {
      io.rename(usual_folder, "/h/sync")
      file_details.make_symlink("/h/sync", usual_folder)
    })

    game = start("", camp_at_the_second_fork)
    type_until(game, " a1\r", ["3 questions left"])
    quit(game)
    type_until(start("--save /h/sync/save", "THE CAMP"), " ", ["3 questions left"])
  })
}
