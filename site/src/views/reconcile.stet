// The main screen, where the gap is taken apart.
import ../layers { Layer }
import ./closing_date { ClosingDate }
import ./face_off { FaceOff }
import ./items { Items }
import ./waterfall { Waterfall }

pub view Reconcile() {
  var only: Layer? = none

  <FaceOff/>
  <div class="pair">
    <Waterfall chosen={edit @only}/>
    <ClosingDate/>
  </div>
  <Items only={edit @only}/>
}
