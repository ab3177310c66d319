// The scene in which the animal grows.
import browser
import icons { Icon }
import ../draw/life_picture { draw_life }
import ../draw/paint
import ../rules/age { age_text, first_month, last_month }
import ../rules/life { Snapshot, least_lift }
import ../rules/revision
import ../rules/sea { arm_reach }
import ../rules/trouble { Trouble }
import ../state/paused_wall
import ../state/playback { Speed }
import ./controls { WallControls }

table alarm(trouble: Trouble) -> Str {
  :sank    => "Sinking"
  :cracked => "Crack!"
  :tipped  => "Tipped from its food"
}

pub view LifeStage() {
  live troubles = Trouble.all.filter(trouble => trouble.strikes(playback.now))

  <div class="stage">
    <canvas
      id="stage"
      role="img"
      aria-label="The animal, {tilt_text(playback.now.tilt())}"
      on.mount={
        await paint.animate(
          element,
          (pen, size, clock) => draw_life(pen, size, playback.life, playback.time, clock),
        )
      }
    ></canvas>
    <p class="corner top-left age">{age_text(playback.month)}</p>
    <div class="corner top-right alarms">
      for trouble in @troubles { <span class="pill {trouble.name}">{alarm(trouble)}</span> }
      if @troubles.is_empty() {
        <span class="pill food">
          if playback.month < 0 { "Safe until it hatches" } else { "Afloat and feeding" }
        </span>
      }
    </div>
  </div>
}

pub view LifePanel() {
  <section>
    <h2>"Growing up"</h2>
    <input
      type="range"
      id="age"
      aria-label="Age"
      aria-valuetext={age_text(playback.month)}
      min={first_month}
      max={last_month}
      value={Int(playback.month)}
      on.input={playback.visit(value)}
    />
    <div class="transport">
      <button on.click={playback.toggle_play()}>
        if playback.is_playing {
          <Icon name={icons.pause}/> "Pause"
        } else {
          <Icon name={icons.play}/> "Play"
        }
      </button>
      <div class="segmented">
        for speed in Speed.all {
          <button aria-pressed={speed == playback.speed} on.click={playback.set_speed(speed)}>
            {speed.label}
          </button>
        }
      </div>
    </div>
  </section>
  <PausedWall/>
  <Gauges now={playback.now}/>
}

view PausedWall() {
  (plan, index, age) = (paused_wall.plan, paused_wall.selected, playback.month)

  <div class="paused-wall">
    <WallControls
      plan={plan}
      sea={playback.life.sea}
      index={index}
      age={age}
      is_disabled={playback.is_playing}
      on.select={paused_wall.select(value)}
      on.revise={paused_wall.revise(value)}
      on.settle={paused_wall.settle()}
      on.cancel={paused_wall.cancel()}
    />
    <p class="note">
      if playback.is_playing {
        "Pause to change a wall."
      } else if revision.is_sealed(plan, index, age) {
        "It's sealed. To change it, go back in time or to Plan."
      } else {
        "A wall can only go in a month that's still to come."
      }
    </p>
  </div>
}

view Gauges(now: Snapshot) {
  live sound = now.shell.chambers.filter(chamber => chamber.crack is none)
  live weakest = @sound.map(chamber => chamber.room.wall.safe_depth()).min()

  <dl class="gauges">
    <Gauge
      name="Lift"
      reading="{now.balance.lift_percent()}% of its weight"
      class.sank={now.is_sinking()}
    >
      "Gas lifts {grams(now.balance.lift)} of {grams(now.balance.weight)} under water. Below {least_lift}%, it sinks."
    </Gauge>
    <Gauge name="Depth" reading="{now.depth} m" class.cracked={now.is_cracking()}>
      if @weakest is some(depth) {
        "Its weakest sound wall is safe to {depth} m."
      } else {
        "It has no sound chambers."
      }
    </Gauge>
    <Gauge name="Tilt" reading={tilt_text(now.tilt())} class.tipped={now.is_tipped()}>
      "Weight hangs straight under lift. Its food is {tilt_text(now.food_bearing)}, and its arms reach {arm_reach}° each way."
    </Gauge>
    <Gauge
      name="Chambers"
      reading="{now.shell.chambers.size} sealed, {now.shell.chambers.size - @sound.size} cracked"
    >
      "A new one is full of water, and is drained as its lift is needed. A cracked one floods for good."
    </Gauge>
  </dl>
}

view Gauge(name: Str, reading: Str, children: view(), ...div) {
  <div ...>
    <dt>{name}</dt>
    <dd class="gauge-reading">{reading}</dd>
    <dd class="detail">children()</dd>
  </div>
}

fn tilt_text(degrees: Int) -> Text {
  if degrees == 0 { return "level" }
  "{degrees.abs()}° {if degrees > 0 { "up" } else { "down" }}"
}

fn grams(amount: F64) -> Text {
  if amount < 1.0 { "{(amount * 1000.0).to_fixed(1)} mg" } else { "{amount.to_fixed(2)} g" }
}
