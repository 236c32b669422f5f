stet 55 sha384:26ddffcae810c9e652173bd82c143449b901fbec22662ef3d37be99e9c436ea6b13803723d2f2c6d0cbd96cded67af8a

// All that this program may access. If its code needs more, stet check says what to add.
limits src/main.stet
  may run nothing
  // The seed is the only luck, so that the same seed and the same work give the same day.
  only src/main may use Random
  only src/main, deps/extra.term_ui may use Clock

// These scripts time how long the built program leaves its news on the screen.
limits test/stall.stet
  only test/timed_storm, deps/extra.term_ui may use Clock

limits slow/stalls.stet
  only test/timed_storm, deps/extra.term_ui may use Clock
