import icons { Icon }
import ./views/face_off { FaceOff }
import ./views/waterfall { Waterfall }

view Page() {
  <div class="app">
    <header class="top-bar">
      <h1><Icon name={icons.arrow_left_right}/>"Face to Face"</h1>
    </header>
    <main class="screen">
      <FaceOff/>
      <div class="pair"><Waterfall/></div>
    </main>
  </div>
}
