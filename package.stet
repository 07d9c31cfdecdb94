stet 55 sha384:26ddffcae810c9e652173bd82c143449b901fbec22662ef3d37be99e9c436ea6b13803723d2f2c6d0cbd96cded67af8a

folder src/names restricted
folder src/printing restricted
folder src/csv_file restricted
folder src/divisions restricted
folder src/rulings restricted
folder src/roll trusted  // A restricted folder's Go build couldn't see rollbook/.
folder src/tally trusted  // A restricted folder can't import a trusted one.

// All that this program may access. If its code needs more, stet check says what to add.
limits src/main.stet
  may read args
  only src/main may use files

foreign src/roll/keeper sandboxed
