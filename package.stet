stet 55 sha384:26ddffcae810c9e652173bd82c143449b901fbec22662ef3d37be99e9c436ea6b13803723d2f2c6d0cbd96cded67af8a

// All that this program may access. If its code needs more, stet check says what to add.
limits src/main.stet
  may run nothing
  may edit $--save, $XDG_DATA_HOME/island-of-lying-guides, $LOCALAPPDATA/island-of-lying-guides, $HOME/.local/share/island-of-lying-guides

  // Each of these could tell a case's secret, if it were tried on a copy or compared with a guess.
  only src/climb, src/case may use src/case.Case.checked
  only src/play may use src/case.Case.ask, src/case.Case.walk
  only src/journey, src/practice may use src/play.Play.act
  only src/journey may use src/play.Play.resumed, src/play.Play.explain
  only src/journey, src/practice may use src/climb.Stage.generate
  only src/climb, src/practice may use src/climb.Stage.generate_posting
  only src/app may use src/journey.Journey.new, src/journey.Journey.resumed, src/journey.Journey.act
  only src/view may use src/app.App.act, src/practice.Practice.act
  only src/case may use src/case.Case.follow

  // A save's bytes hold the secret.
  only src/save may use bytes.encode, bytes.encode_to, bytes.try_decode
  only src/keeper may use src/save.Save.encode, src/save.decode

  // A plan reaches the player only as a nudge, which has its price, or after the fork.
  only src/case, src/climb, src/play, src/explain may use src/solver.best_plan
  only src/debrief may use src/explain.stet
