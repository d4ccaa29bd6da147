import widgets/tooltips
import ./stage { Stage }

view Page() {
  <main><Stage/></main>
  <tooltips.Tooltips/>
}
