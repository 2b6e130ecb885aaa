stet 55 sha384:26ddffcae810c9e652173bd82c143449b901fbec22662ef3d37be99e9c436ea6b13803723d2f2c6d0cbd96cded67af8a

// A folder with an entry can import only from other such folders. That keeps the plant out of the
// controller's reach, so never move the plant into one.
folder src/control trusted
folder src/line trusted

// All that this program may access. If its code needs more, stet check says what to add.
limits src/main.stet
  may listen on $--listen
  may read args
