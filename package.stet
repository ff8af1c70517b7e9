stet 55 sha384:26ddffcae810c9e652173bd82c143449b901fbec22662ef3d37be99e9c436ea6b13803723d2f2c6d0cbd96cded67af8a

// All that this program may access. If its code needs more, stet check says what to add.
limits src/main.stet
  // /proc says whether a launch is still running. The current folder's path is for a piped plan.
  may read $1, $--recheck, /proc, .
  may edit $--out, $--resume, launches
  // The plan names the program and its arguments, as a makefile would.
  // A copy of this program, the launch's leader, starts it.
  may run anything
  only src/leader may use exec.any_program, system.any_setting
