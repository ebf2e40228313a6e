// Robin, the beloved, and the hedgehog who can't say it out loud.
import ../rules/answers { Mood }

pub view Robin(mood: Mood) {
  <svg
    class="robin"
    data-mood={mood.name}
    viewBox="0 0 240 210"
    role="img"
    aria-label="Robin, looking {mood.name}"
  >
    <path class="branch" d="M900 150C500 150 300 196 200 184S70 176 14 190"/>
    for leaf in [
      "M44 184q-26 -26 -42 -12q14 22 42 12",
      "M58 186q-20 6 -20 26q24 -4 20 -26",
      "M214 184q4 -30 30 -32q2 28 -30 32",
    ] {
      <path fill="#6fa55a" d={leaf}/>
    }
    <path fill="none" d="M104 156v22m-7 1h13M128 156v22m-7 1h13"/>
    <g class="body">
      <path fill="#7d5638" d="M164 112L222 74L228 90L222 94L226 104L166 144Z"/>
      <path
        fill="#9a6f4a"
        d="M54 84C50 16 146 8 156 74C194 104 178 164 116 164C66 164 44 126 54 84Z"
      />
      <path fill="#fff3df" stroke="none" d="M60 128C80 168 140 168 156 146C140 112 90 110 60 128Z"/>
      <path
        fill="#f0683c"
        stroke="none"
        d="M56 84C56 40 116 34 124 72C140 110 122 140 92 141C62 140 49 112 56 84Z"
      />
      <path class="wing" fill="#7d5638" d="M134 94C160 84 184 110 188 136C156 146 124 124 134 94Z"/>
      <RobinFace mood={mood}/>
    </g>
  </svg>
}

view RobinFace(mood: Mood) {
  <path class="cheeks" stroke="#ffb0a0" stroke-width="12" d="M62 91h2M110 91h4"/>
  match mood {
    :smitten => <path
      fill="#fff"
      stroke-width="2"
      d="M69 83c-16 -11 -7 -22 0 -13c7 -9 16 2 0 13ZM104 83c-16 -11 -7 -22 0 -13c7 -9 16 2 0 13Z"
    />
    :amused => <path fill="none" stroke-width="4" d="M63 77q6 -10 12 0M98 77q6 -10 12 0"/>
    :alarmed => {
      <circle fill="#fff" cx="69" cy="72" r="9"/>
      <circle fill="#fff" cx="104" cy="72" r="9"/>
      <path stroke-width="6" d="M69 72h0M104 72h0"/>
      <path fill="none" d="M96 16l-3 -12M112 15l3 -12M127 20l8 -9"/>
    }
    :calm | :puzzled | :hurt => {
      <g class="eyes">
        <path stroke-width="12" d="M69 74v1M104 74v1"/>
        <path stroke="#fff" stroke-width="3.5" d="M67 72h0M102 72h0"/>
      </g>
    }
  }
  if mood is :puzzled { <path fill="none" d="M63 63h11M97 60q7 -8 15 -2"/> }
  if mood is :hurt {
    <path fill="none" d="M62 65l11 -5M111 65l-11 -5"/>
    <path fill="#aee6f5" stroke-width="2" d="M110 84q-7 11 0 13q7 -2 0 -13Z"/>
  }
  if mood is :amused | :alarmed | :smitten {
    <path fill="#e09a1e" stroke-width="2.5" d="M78 88L82 104L93 88Z"/>
  }
  <path fill="#f7c531" stroke-width="2.5" d="M77 83Q86 76 95 84L80 96Z"/>
}

// He's bolder when Robin is pleased, and hides his face when things go badly.
pub view Hedgehog(mood: Mood) {
  <svg
    class="hedgehog"
    data-mood={mood.name}
    viewBox="0 0 190 150"
    role="img"
    aria-label="You, a shy hedgehog"
  >
    <ellipse fill="#0002" stroke="none" cx="90" cy="140" rx="72" ry="7"/>
    <path fill="#e7bf94" d="M52 126v8q10 9 22 0v-8M100 126v8q10 9 22 0v-8"/>
    <g class="head">
      <path fill="#f6d9b4" d="M96 52C126 44 140 68 172 70C176 104 144 132 96 130Z"/>
      <circle fill="#3b2a2e" cx="172" cy="71" r="6"/>
      <ellipse class="cheeks" fill="#f59a9a" stroke="none" cx="133" cy="96" rx="10" ry="7"/>
      if mood is :smitten | :hurt | :alarmed {
        <path fill="none" d="M131 80q6 -8 12 0"/>
      } else {
        <path class="eyes" stroke-width="8" d="M138 77v1"/>
      }
      <path fill="none" stroke-width="2.5" d="M150 94q8 2 12 -5"/>
    </g>
    <path
      fill="#6b4a3a"
      d="M104 130H30L12 122L22 110L5 98L20 89L9 71L28 68L24 48L44 50L46 29L64 38L73 18L86 34L102 20L107 39L126 33L120 52L130 58C106 68 112 104 104 130Z"
    />
    <path
      fill="none"
      stroke="#a9846a"
      d="M40 104l-10 -4M48 78l-9 -8M72 60l-5 -11M96 56v-11M70 96l-9 -6M88 84l-5 -10M60 118l-11 -2M88 112l-8 -6"
    />
    <circle fill="#f6d9b4" cx="114" cy="72" r="8"/>
    <path fill="none" stroke="#4c8a45" d="M136 124Q158 128 168 112"/>
    <path fill="#e8476a" stroke-width="2.5" d="M168 114c-18 -10 -8 -22 1 -14c10 -7 17 8 -1 14Z"/>
  </svg>
}
