// The drawings on the map that don't depend on the plan.
import ./frame { Frame }

// What covers each kind of field. The style sheet picks among them by id.
pub view Covers() {
  <defs>
    <pattern
      id="quinoa"
      width="26"
      height="30"
      patternUnits="userSpaceOnUse"
      patternTransform="rotate(-12)"
    >
      <rect width="26" height="30" fill="#a82454"/>
      <path d="M0 14.5H26M0 29.5H26" stroke="#861a43" stroke-width="2"/>
      <path d="M6 2q5 7 0 11q-5-4 0-11" fill="#f4b63f"/>
      <path d="M19 3q5 6 0 10q-5-4 0-10M0 18q5 6 0 10M26 18q-5 6 0 10" fill="#e4608d"/>
      <path d="M13 17q5 7 0 11q-5-4 0-11" fill="#ee7f45"/>
    </pattern>
    <pattern
      id="scrub"
      width="46"
      height="40"
      patternUnits="userSpaceOnUse"
      patternTransform="rotate(7)"
    >
      <rect width="46" height="40" fill="#b3bd82"/>
      <path d="M4 14a4 4 0 0 1 4-5a4.5 4.5 0 0 1 8 0a4 4 0 0 1 3 5z" fill="#8b9a5b"/>
      <path d="M28 34a3 3 0 0 1 3-4a3.5 3.5 0 0 1 7 0a3 3 0 0 1 2 4z" fill="#7f9054"/>
      <path d="M33 14l-2-5m3 5v-6m1 6l3-5M11 34l-2-4m3 4v-5m1 5l2-4" stroke="#94a263"/>
    </pattern>
    <pattern id="pasture" width="30" height="26" patternUnits="userSpaceOnUse">
      <rect width="30" height="26" fill="#4f9f98"/>
      <path d="M6 10l-2-5m3 5v-6m1 6l3-5M21 23l-2-5m3 5v-6m1 6l3-5" stroke="#83c3b5"/>
    </pattern>
    <pattern
      id="stubble"
      width="22"
      height="20"
      patternUnits="userSpaceOnUse"
      patternTransform="rotate(-12)"
    >
      <rect width="22" height="20" fill="#f3e3bd"/>
      <path d="M0 9.5H22M0 19.5H22" stroke="#e6d0a0"/>
      <path d="M5 9v-3M16 19v-3" stroke="#bf9f63" stroke-width="1.5"/>
    </pattern>
  </defs>
}

// The high plain, with a volcano beyond the salt flat. It runs past the frame's sides, for a map
// that's given more width than it needs.
pub view Backdrop(frame: Frame) {
  <g
    transform="translate({frame.left} {frame.top}) scale({frame.width / 1000.0})"
    aria-hidden="true"
  >
    <rect class="ground" x="-1000" width="3000" height={1000.0 * frame.height / frame.width + 1.0}/>
    <rect class="sky" x="-1000" width="3000" height="44"/>
    <circle class="sun" cx="170" cy="18" r="9"/>
    <path
      class="far-hills"
      d="M-1000 44l700-12l120 8l100-9l80 4l48-9l44 8l60-4l70 9l84-14l52 10l60-5l90 10l330-6l60-12l52 11l50-5l90 8l140-7L2000 44z"
    />
    <path class="volcano" d="M520 44q90-8 142-35l10 3l9-7l11 6l12-3q60 28 160 36z"/>
    <path class="snow" d="M644 18l18-9l10 3l9-7l11 6l12-3l22 10l-17-2l-8 6l-13-6l-12 7l-12-6z"/>
    <path class="salt" d="M-1000 43H2000V53H1000q-120 7-260 2t-290 1t-250 -1t-200 2H-1000z"/>
  </g>
}

pub view Llama(x: F64, y: F64, faces_left: Bool) {
  <path
    class="llama"
    class.brown={faces_left}
    transform="translate({x} {y}) scale({if faces_left { -1.0 } else { 1.0 }} 1)"
    d="M-11 0v-9q-3-2-3-6l-2-2q3-2 5 0q7-2 15 0v-10l-1-6l3 3l1-3l1 4l5 2v3h-4v14q0 3-2 4v6h-2.5l-.5-6h-10l-2 6z"
  />
}

pub view Gust(x: F64, y: F64) {
  <path
    class="gust"
    transform="translate({x} {y})"
    d="M-34-4h48a7 7 0 1 0-7-7M-24 4h56a6 6 0 1 0-6-6M-32 12h30"
  />
}
