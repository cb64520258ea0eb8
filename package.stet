stet 55 sha384:26ddffcae810c9e652173bd82c143449b901fbec22662ef3d37be99e9c436ea6b13803723d2f2c6d0cbd96cded67af8a

// All that this program may access.
//
// Don't list the drives after `may edit`. The runtime would then make each rename where no time
// limit can end it (test/blocking.py). The claims in src/routes.stet, and those that they lead
// to, take the place of those limits: they keep changes to the drives, or to the folder that's
// restored into, and reads to the given folders.
limits src/main.stet
  may edit anything
  may run dd iflag=nocache count=0 *
  only src/page_cache may use programs
  only src/backups may use src/storage.create, src/storage.write, src/storage.rename
  only src/backups may use src/storage.prepare_aside, src/storage.set_aside, src/storage.remove
  only src/reports may use src/transfer.save
  only src/folders may use files
