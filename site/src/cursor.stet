// The outlined square, which the pointer and the arrows share.
import ./grid { Spot }

pub var spot: Spot? = none

// The keys keep the cursor until the pointer really moves, though the map scrolls under it.
pub var is_keyed = false

pub fn follow_keys(to: Spot) {
  @spot = to
  @is_keyed = true
}

pub fn follow_pointer(to: Spot?) {
  @spot = to
  @is_keyed = false
}

pub fn pointer_left() {
  if not @is_keyed { @spot = none }
}
