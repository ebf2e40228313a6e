// The meadow behind everything. Its colors and weather follow the hour, through the style sheet.
import ../rules/story { Hour }

pub view Scenery(hour: Hour) {
  <svg
    class="scenery"
    data-hour={hour.name}
    viewBox="0 0 1600 600"
    preserveAspectRatio="xMidYMax slice"
    aria-hidden="true"
  >
    <rect class="sky" width="1600" height="600"/>
    <ellipse class="glow" cx="800" cy="470" rx="1300" ry="260"/>
    match hour {
      :morning => <circle fill="#fff1a8" cx="1500" cy="120" r="60"/>
      :sunset => <circle fill="#ffe08a" cx="110" cy="390" r="80"/>
      :storm => for i in 0..60 {
        <path class="rain" d="M{scatter(i, 1600)} {scatter(i + 77, 520)}l-7 26"/>
      }
      :night => {
        for i in 0..90 {
          <circle fill="#fff6d6" cx={scatter(i, 1600)} cy={scatter(i + 77, 400)} r={1 + i % 2}/>
        }
        <path fill="#fff6d6" d="M1510 50a32 32 0 1 0 26 46a28 28 0 0 1 -26 -46Z"/>
      }
    }
    for (x, y) in [(20, 300), (760, 90), (1380, 330)] key x {
      <path class="cloud" d="M{x} {y}a30 30 0 0 1 34 -44a44 44 0 0 1 82 -8a34 34 0 0 1 40 52Z"/>
    }
    <path class="far" d="M0 420C200 350 380 380 600 420S1100 330 1600 400V600H0Z"/>
    <path class="near" d="M0 480C300 440 500 470 800 490S1300 440 1600 470V600H0Z"/>
    for i in 0..46 {
      <circle class="daisy" cx={scatter(i, 1600)} cy={500 + scatter(i + 31, 96)} r="3.5"/>
    }
  </svg>
}

// A number below `limit` that looks random, and is the same every time.
fn scatter(seed: Int, limit: Int) -> Int { (seed * seed * 7919 + seed * 104_729) % 10_007 % limit }

// Hearts that float up once, when a message has been said.
pub view Celebration() {
  <div class="celebration" aria-hidden="true">
    for i in 0..22 {
      <svg
        viewBox="0 0 32 30"
        style.left="{scatter(i + 5, 96)}%"
        style.animation-delay="{scatter(i + 40, 900)}ms"
        width={18 + scatter(i, 22)}
      >
        <path d="M16 28C-6 14 1 1 9 2c3 0 6 2 7 4c1 -2 4 -4 7 -4c8 -1 15 12 -7 26Z"/>
      </svg>
    }
  </div>
}
