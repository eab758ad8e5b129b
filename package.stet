stet 55 sha384:26ddffcae810c9e652173bd82c143449b901fbec22662ef3d37be99e9c436ea6b13803723d2f2c6d0cbd96cded67af8a

// All that this program may access. If its code needs more, stet check says what to add.
limits src/main.stet
  may listen on ($HOST or 127.0.0.1):($PORT or 8080)
  may read $BACKUP_SENT
  // `including` lets an operator link a subfolder to another disk, which they name in MORE_DATA.
  may edit ($DATA or data) including $MORE_DATA
  nobody may use saved_state.Tx.skip_proof
  // Without this opt-out, server/members lets a caller edit only those whom they outrank.
  nobody may use members.allowed_by_app
  // Anyone can join, so a route that's open to growers takes a `Grower`, which limits newcomers.
  only src/routes/membership may use http.SignedIn.admit, http.IfSignedIn.admit, http.MaybeStaff.admit
  // A password that's set has to be compared with the name, and its giver put on record.
  only src/routes/membership may use members.set_password, members.new_password
