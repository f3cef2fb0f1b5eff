import ./scene/camera
import ./scene/room { Room }
import ./scene/tableau
import ./story/chapters

view Page() {
  <main class="light">
    <h1>"The Fold Away Apartment"</h1>
    <svg
      viewBox="{camera.left} {camera.top} {camera.width} {camera.height}"
      role="img"
      aria-label="The apartment"
    >
      <Room scene={tableau.of_layout(chapters.first_layout(), none)}></Room>
    </svg>
  </main>
}
