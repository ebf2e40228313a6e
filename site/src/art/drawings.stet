// The small drawings. Each fills a square of 100, and takes its outline from the tile's group.
import ../rules/tiles { Drawing }

pub view Doodle(drawing: Drawing) {
  match drawing {
    :bee => {
      <path fill="#e3f3fb" d="M46 42C24 16 50 4 54 38C64 8 86 24 60 44Z"/>
      <path fill="#3b2a2e" d="M20 57L8 62L20 66Z"/>
      <ellipse fill="#f7c531" cx="52" cy="61" rx="33" ry="21"/>
      <path
        fill="none"
        stroke-width="7"
        stroke-linecap="butt"
        d="M37 43Q31 61 37 79M54 40Q48 61 54 82"
      />
      <path fill="none" d="M71 56v1M69 68q5 3 9 -1M74 45q3 -10 11 -11"/>
    }
    :ewe => {
      <path fill="none" stroke-width="5" d="M30 70V86M56 70V86"/>
      <path
        fill="#fff"
        d="M20 42a11 11 0 0 1 17 -11a12 12 0 0 1 21 0a11 11 0 0 1 14 16a12 12 0 0 1 -6 21a12 12 0 0 1 -21 4a12 12 0 0 1 -21 -5a13 13 0 0 1 -4 -25Z"
      />
      <path fill="#5b4a50" d="M66 36L55 42L66 46C64 70 88 70 86 46L95 42L85 36C80 28 71 28 66 36Z"/>
      <path fill="none" stroke="#fff" d="M72 45v1M81 45v1"/>
    }
    :heart => {
      <path
        fill="#e8476a"
        d="M50 84C4 54 10 18 34 20C42 21 47 26 50 33C53 26 58 21 66 20C90 18 96 54 50 84Z"
      />
      <path fill="none" stroke="#fff" d="M26 40q1 -8 8 -9"/>
    }
    :ring => {
      <path
        fill="#f7c531"
        fill-rule="evenodd"
        d="M24 62a26 26 0 1 0 52 0a26 26 0 1 0 -52 0M33 62a17 17 0 1 0 34 0a17 17 0 1 0 -34 0"
      />
      <path fill="#aee6f5" d="M40 11H60L68 22L50 39L32 22ZM32 22H68"/>
    }
    :ear => {
      <path fill="#f6bf9d" d="M28 38C28 4 78 4 77 40C76 58 62 62 59 75C55 94 30 91 31 72Z"/>
      <path fill="none" d="M40 38C41 20 66 21 64 42M41 44C55 42 56 60 43 65"/>
    }
    :hat => {
      <ellipse fill="#5d5480" cx="50" cy="72" rx="39" ry="11"/>
      <path fill="#5d5480" d="M30 70L26 20Q50 10 74 20L70 70Q50 78 30 70Z"/>
      <path fill="#e8476a" d="M30 70L29 56Q50 64 71 56L70 70Q50 78 30 70Z"/>
    }
    :ant => {
      <path
        fill="none"
        d="M46 56L35 70L31 82M51 56V82M56 56L66 69L70 82M73 36Q69 22 61 20M81 35Q83 22 91 20"
      />
      <ellipse fill="#b5502f" cx="25" cy="53" rx="17" ry="13"/>
      <ellipse fill="#b5502f" cx="53" cy="52" rx="12" ry="8"/>
      <circle fill="#b5502f" cx="76" cy="46" r="12"/>
      <path fill="none" stroke="#fff" d="M80 44v1"/>
    }
    :nest => {
      <ellipse fill="#9fe0dc" cx="38" cy="43" rx="12" ry="17"/>
      <ellipse fill="#9fe0dc" cx="62" cy="43" rx="12" ry="17"/>
      <path fill="#bb8450" d="M12 48Q50 58 88 48C86 92 14 92 12 48Z"/>
      <path fill="none" stroke-width="2.5" d="M7 56L44 66M93 56L54 64M26 71L60 74M76 68L66 72"/>
    }
    :cup => {
      <path fill="none" d="M70 47C94 42 92 70 66 68M36 31q-6 -6 0 -10t0 -9M54 31q-6 -6 0 -10t0 -9"/>
      <path fill="#8fc7e8" d="M12 78H78Q72 87 45 87T12 78ZM18 41H72C74 90 16 90 18 41Z"/>
      <path fill="none" stroke="#fff" d="M28 52H62"/>
    }
    :can => {
      <path fill="#cfd6dc" d="M26 22V78C26 90 74 90 74 78V22"/>
      <path fill="#e9683f" d="M26 36C26 47 74 47 74 36V67C74 78 26 78 26 67Z"/>
      <ellipse fill="#eef2f5" cx="50" cy="22" rx="24" ry="9"/>
      <circle fill="#9bd06a" cx="50" cy="60" r="8"/>
    }
    :knot => {
      for rope in [
        "M9 68C40 72 80 66 76 40C73 22 52 20 42 34",
        "M91 68C60 72 20 66 24 40C27 22 44 22 52 28",
        "M58 35C66 48 52 58 40 76",
      ] {
        <path fill="none" stroke-width="15" d={rope}/>
        <path fill="none" stroke="#e2b36b" stroke-width="9" d={rope}/>
      }
    }
    :four => {
      <rect fill="#fff" x="17" y="17" width="66" height="66" rx="13"/>
      <path fill="none" stroke="#e8476a" stroke-width="15" d="M36 36h0M64 36h0M36 64h0M64 64h0"/>
    }
    :sun => {
      <path
        fill="none"
        stroke="#ee8f2b"
        stroke-width="5"
        d="M50 10v9M50 81v9M10 50h9M81 50h9M22 22l6 6M72 72l6 6M22 78l6 -6M72 28l6 -6"
      />
      <circle fill="#f7c531" cx="50" cy="50" r="23"/>
      <path fill="none" d="M42 46v1M58 46v1M42 57q8 7 16 0"/>
    }
    :moon => {
      <path fill="#f3e3a1" d="M58 13A38 38 0 1 0 85 66A32 32 0 0 1 58 13Z"/>
      <path fill="none" d="M26 48q4 4 8 0M36 68q6 4 11 1"/>
    }
    :star => {
      <path fill="#f7c531" d="M50 11L62 37L90 40L69 59L75 87L50 73L25 87L31 59L10 40L38 37Z"/>
    }
    :house => {
      <path fill="#fff" d="M22 46H78V85H22Z"/>
      <path fill="#d9583f" d="M11 49L50 14L64 26V17H73V34L89 49Z"/>
      <path fill="#4f9d8a" d="M32 85V61H47V85Z"/>
      <path fill="#f7c531" d="M56 59H69V72H56Z"/>
    }
  }
}
