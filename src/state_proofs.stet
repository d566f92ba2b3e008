// What's proved about a new server's rows. It's a part since no other module can build a State.
part of state

// The proofs in rules.stet show that each change then keeps them valid.
pub proof fn new_state_is_valid() { claim State {}.is_valid() }
