import ./bench
import ./box_view { BoxView }
import ./letter { Letter }
import ./report { Report, Tools }
import ./sheet { Sheet, SheetOptions }

view Page() {
  <main class="dark">
    <header>
      <hgroup>
        <h1>"The Cabinetmaker's Last Box"</h1>
        <p>{bench.design.title()}</p>
      </hgroup>
    </header>
    <div class="stage"><BoxView scene={bench.scene}/></div>
    <div class="desk">
      <Report scene={bench.scene}/>
      if bench.attempt.is_open { <Letter/> } else { <Tools/> }
      <Sheet scene={bench.scene}/>
      <SheetOptions/>
    </div>
  </main>
}
