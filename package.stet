stet 55 sha384:26ddffcae810c9e652173bd82c143449b901fbec22662ef3d37be99e9c436ea6b13803723d2f2c6d0cbd96cded67af8a

// All that this program may access. A link at $2 is followed, so each save checks where it leads.
limits src/main.stet
  may read $1
  may edit $2

// The layers, from the bottom up: the fit, reading logs, and the loop that joins them.
folder src/fit trusted
folder src/logs trusted
folder src/watch trusted
