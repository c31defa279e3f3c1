stet 55 sha384:26ddffcae810c9e652173bd82c143449b901fbec22662ef3d37be99e9c436ea6b13803723d2f2c6d0cbd96cded67af8a

// All that this program may access. A link at $2 is followed, so each save checks where it leads.
limits src/main.stet
  // Telling whether a link in $1 is broken, or leads to a folder, takes a look at its target, which
  // may be anywhere. Logs are opened only through an io.Folder, which follows no link.
  may read anything
  may edit $2
  only src/logs/links may use system.Path.any_links

// The layers, from the bottom up: the fit, reading logs, and the loop that joins them.
folder src/fit trusted
folder src/logs trusted
folder src/watch trusted
