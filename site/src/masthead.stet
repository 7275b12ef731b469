import icons { Icon }
import ./bench
import ./help { Help }
import ./preferences
import ./workshop { Workshop }

pub view Masthead() {
  var is_in_workshop = false
  var is_reading_help = false

  fn enter_workshop() {
    bench.shelve()
    @is_in_workshop = true
  }

  <header>
    <hgroup>
      <h1>"The Cabinetmaker's Last Box"</h1>
      <p>{bench.design.title()}</p>
    </hgroup>
    <div class="row">
      <IconButton label="How it works" on.click={@is_reading_help = true}>
        <Icon name={icons.circle_question_mark}/>
      </IconButton>
      <IconButton
        label="Sound"
        aria-pressed={preferences.chosen.has_sound}
        on.click={preferences.set_sound(not preferences.chosen.has_sound)}
      >
        <Icon name={if preferences.chosen.has_sound { icons.volume_2 } else { icons.volume_x }}/>
      </IconButton>
      <button class.primary={bench.attempt.is_open} on.click={enter_workshop()}>
        "Another box"
      </button>
    </div>
  </header>
  if @is_reading_help { <Help on.close={@is_reading_help = false}/> }
  if @is_in_workshop { <Workshop on.close={@is_in_workshop = false}/> }
}

view IconButton(label: Str, children: view(), ...button) {
  <button class="icon ghost" aria-label={label} data-tip={label} ...>children()</button>
}
