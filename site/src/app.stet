import ./bench
import ./box_view { BoxView }
import ./sheet { Sheet }
import ./words

view Page() {
  <main class="dark">
    <header>
      <hgroup>
        <h1>"The Cabinetmaker's Last Box"</h1>
        <p>{bench.design.title()}</p>
      </hgroup>
    </header>
    <div class="stage"><BoxView scene={bench.scene}/></div>
    <div class="desk">
      <p class="report" role="status">
        {bench.scene.latest.map(words.describe) else "Twelve bars cross under the lid."}
      </p>
      <Sheet scene={bench.scene}/>
    </div>
  </main>
}
