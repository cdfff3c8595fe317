stet 55 sha384:26ddffcae810c9e652173bd82c143449b901fbec22662ef3d37be99e9c436ea6b13803723d2f2c6d0cbd96cded67af8a

// All that this program may access. If its code needs more, stet check says what to add.
// It may edit only its own kinds of file in the current folder. If it could edit all of that folder,
// no link there would be followed out of it, even one that --out names.
limits src/main.stet
  may read .
  may edit $--out, *-plan.svg, *-key.svg, booklet-*/page-*.svg
