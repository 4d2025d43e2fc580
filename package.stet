stet 55 sha384:26ddffcae810c9e652173bd82c143449b901fbec22662ef3d37be99e9c436ea6b13803723d2f2c6d0cbd96cded67af8a

// All that this program may access. If its code needs more, stet check says what to add.
limits src/main.stet
  may listen on ($HOST or 127.0.0.1):($PORT or 8080)
  may read $BACKUP_SENT
  // `including` lets an operator link a subfolder to another disk, which they name in MORE_DATA.
  may edit ($DATA or data) including $MORE_DATA
  nobody may use saved_state.Tx.skip_proof
  // Any other module could put a rating in the cache that no table gave.
  only src/ratings may use cached.any_answer
  // The claims in src/quotes say how a quote is priced, so nothing else may save one.
  only src/quotes may use src/book.Book.issue
  // Only a broker's new quote may drop its old ones.
  only src/quotes may use src/book.Book.drop_quote
  // It skips the check of the caller's rank, which only replacing an admin needs.
  only src/accounts may use members.allowed_by_app
