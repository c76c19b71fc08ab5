stet 55 sha384:26ddffcae810c9e652173bd82c143449b901fbec22662ef3d37be99e9c436ea6b13803723d2f2c6d0cbd96cded67af8a

// All that this program may access. If its code needs more, stet check says what to add.
limits src/main.stet
  may read $--menu, $--socket, $BACKUP_SENT, $--helpers
  may connect to $--socket
  may listen on $--socket
  may edit $--data
  // A list can't say "a program in the --helpers folder". menu_file.Name keeps them inside it.
  may run anything
  only src/helpers may use programs
  // The rules about saved data are proved for every change, and each change is really saved.
  nobody may use saved_state.Tx.skip_proof, saved_state.Tx.rollback, saved_state.Tx.dry_run
