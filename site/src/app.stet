import widgets/tooltips
import ./dossier { Dossier }
import ./gazetteer { Gazetteer }
import ./stage { Stage }

view Page() {
  <main>
    <Stage/>
    <div class="desk">
      <Gazetteer/>
      <Dossier/>
    </div>
    <tooltips.Tooltips/>
  </main>
}
