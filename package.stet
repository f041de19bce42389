stet 55 sha384:26ddffcae810c9e652173bd82c143449b901fbec22662ef3d37be99e9c436ea6b13803723d2f2c6d0cbd96cded67af8a

// All that this program may access.
limits src/main.stet
  may listen on $--listen
  may read $BACKUP_SENT
  may edit $--data, data
  nobody may use saved_state.Tx.skip_proof
  // A connection reads the stored data only in the ways that src/privacy.stet covers.
  only src/replies, src/privacy may use src/state.stet except src/state.State.rules, src/state.State.preview, src/state.State.examples_of, src/state.State.check, src/state.State.pins
  // Code that could make its own offer could accept it too, and activate a version unseen.
  only src/talk may use src/offer.Offer.new
  // Before you list a new function here, give it a proof in src/privacy.stet if it takes the State.
  only src/privacy may use src/replies.stet except src/replies.to_update, src/replies.to_pin, src/replies.to_lookup, src/replies.expectation_line, src/replies.trial_inputs, src/replies.trial_lines, src/replies.miss_line, src/replies.end_of_check, src/replies.change_line, src/replies.end_of_changes
