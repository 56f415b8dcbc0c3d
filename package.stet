stet 55 sha384:26ddffcae810c9e652173bd82c143449b901fbec22662ef3d37be99e9c436ea6b13803723d2f2c6d0cbd96cded67af8a

// All that this program may access. If its code needs more, stet check says what to add.
limits src/main.stet
  may listen on $--listen
  may read $BACKUP_SENT, $--plan
  may edit $--data, data
  nobody may use saved_state.Tx.skip_proof

  // The store gives up on a version that has been replaced, so no code may keep one while it waits
  // for a client. This module lends one only to code that has no way to do that.
  only src/latest may use saved_state.Database.state, store.read_state
