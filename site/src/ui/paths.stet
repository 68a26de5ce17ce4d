// Addresses and patterns, drawn in the same way on every screen.
import ../address { Address }

pub view OldPath(address: Address) {
  <span class="address old">{address.readable()}</span>
}

pub view NewPath(address: Address) {
  <span class="address new">{address.readable()}</span>
}
