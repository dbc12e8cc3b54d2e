// The two messages that the player is comparing, and the remark about them that they've picked.
import ./code { Pair }
import ./remarks { Remark }

pub helper comparison() {
  pub var open_pair: Pair? = none
  pub var chosen: Remark? = none
  tested claim if @chosen is some(remark) { @open_pair == remark.pair }

  pub fn open(pair: Pair) {
    @open_pair = pair
    if @chosen?.pair != pair { drop_remark() }
  }

  pub fn close() {
    claim never uses Storage

    @open_pair = none
    drop_remark()
  }

  // Picking a remark again drops it, and leaves its pair open.
  pub fn choose(remark: Remark) {
    @open_pair = remark.pair
    @chosen = if @chosen == remark { none } else { remark }
  }

  pub fn drop_remark() { @chosen = none }
}
