stet 55 sha384:26ddffcae810c9e652173bd82c143449b901fbec22662ef3d37be99e9c436ea6b13803723d2f2c6d0cbd96cded67af8a

// All that this program may access. If its code needs more, stet check says what to add.
limits src/main.stet
  // Locking the folder needs this. Claims in src/main.stet say that it's used for nothing else.
  may edit .
  // settle.json may be a link to a file in any folder.
  may read anything
  may listen on ./.settle.socket
  // Stet asks for this when a socket is in a folder that may be edited. Claims narrow it too.
  may connect to anything
  // The config and the command line choose what runs.
  may run anything
  only src/main, src/processes may use exec.any_program
