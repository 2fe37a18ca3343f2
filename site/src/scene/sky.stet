import math { pi }
import ../rules/day { Time, hours_of_daylight }
import ./layout { scatter }

pub view Sky(time: Time) {
  live progress = sun_progress(time)

  <div
    class="sky"
    aria-hidden="true"
    class.twilight={time is :dusk | :night}
    class.starry={time.is_dark()}
  >
    <div class="sunset"></div>
    <div class="nightfall">
      <svg class="stars">
        for i in 0..90 {
          <circle
            cx="{F64(scatter(i * 3, 1000)) / 10.0}%"
            cy="{F64(scatter(i * 7 + 1, 480)) / 10.0}%"
            r={0.5 + F64(i % 4) * 0.25}
          />
        }
      </svg>
      <div class="moon"></div>
    </div>
    if not time.is_dark() {
      <div
        class="sun"
        style.translate="{(34.0 + 50.0 * @progress).round()}cqw {(52.0 - 42.0 * (pi * @progress).sin()).round()}cqh"
      ></div>
    }
    for i in 0..4 {
      <svg class="cloud cloud-{i}" viewBox="0 0 200 60">
        <path d="M14 58a13 13 0 0 1 4-26a22 22 0 0 1 34-10a32 32 0 0 1 60 0a22 22 0 0 1 36 12a18 18 0 0 1 30 8c20-2 22 16 8 16Z"/>
      </svg>
    }
  </div>
}

// The sun rises at 0 and sets at 1.
fn sun_progress(time: Time) -> F64 {
  match time {
    :day(hour) => F64(hour + 2) / F64(hours_of_daylight + 2)
    :dusk | :song(_) | :concert(_) => 1.1
    :night => -0.05
  }
}
