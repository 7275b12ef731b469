import icons { Icon }
import ./replay { Reel }

pub view ReplayControls() {
  <div class="row">
    <button
      class="icon"
      aria-label={if replay.is_playing { "Pause" } else { "Play" }}
      on.click={if replay.is_playing { replay.pause() } else { replay.play() }}
    >
      <Icon name={if replay.is_playing { icons.pause } else { icons.play }}/>
    </button>
    <input
      type="range"
      aria-label="Replay"
      min="0"
      max={replay.length}
      value={replay.position}
      on.input={replay.seek(value)}
    />
    <div class="segmented" role="group" aria-label="What to replay">
      for reel in Reel.all {
        <button aria-pressed={reel == replay.reel} on.click={replay.choose(reel)}>
          {reel.title}
        </button>
      }
    </div>
  </div>
}
