// The drawings of a husky. Their colors come from the variables that `Painted` sets.
import ../huskies { husky }
import ../rules/ear { Dog }

pub type Pose = sitting | howling | indoors

// A whole dog, as it's seen in the yard.
pub view Figure(dog: Dog, pose: Pose) {
  <Painted dog={dog} class="figure {pose.name}" viewBox="0 0 120 130">
    <ellipse class="shadow" cx="60" cy="124" rx="44" ry="5.5"/>
    match pose {
      :sitting => {
        <Body/>
        <g transform="translate(60 43)"><g class="tilt"><Head/></g></g>
      }
      :howling => {
        <Body/>
        <RaisedHead/>
      }
      :indoors => <Hut/>
    }
  </Painted>
}

// Just the face, to go beside a name.
pub view Face(dog: Dog) {
  <Painted dog={dog} class="face" viewBox="-36 -42 72 72"><Head/></Painted>
}

view Painted(dog: Dog, children: view(), ...svg) {
  <svg
    ...
    aria-hidden="true"
    style.--coat={husky(dog).coat}
    style.--eyes={husky(dog).eyes}
    style.--voice={husky(dog).color}
    style.--place={dog}
  >
    children()
  </svg>
}

view Body() {
  <g class="tail">
    <path class="coat" d="M80 116C106 118 118 98 109 79C105 72 96 74 97 83C98 93 92 99 80 99Z"/>
    <path class="cream" d="M111 92C112 87 111 83 109 79C105 72 96 74 97 83L97 88Q104 86 111 92Z"/>
  </g>
  <path class="coat dark" d="M26 120C24 102 32 92 44 90H76C88 92 96 102 94 120Z"/>
  <path class="cream dark" d="M21 124Q21 115 32 115H88Q99 115 99 124Z"/>
  <path class="coat" d="M40 58C32 76 37 98 43 118H77C83 98 88 76 80 58Z"/>
  <path
    class="cream"
    d="M47 62C41 78 46 90 45 117Q41 125 51 125Q59 125 58 117L60 103L62 117Q61 125 69 125Q79 125 75 117C74 90 79 78 73 62Z"
  />
  <path class="bandana" d="M38 64Q60 74 82 64L81 72L60 89L39 72Z"/>
}

view Head() {
  <g class="head">
    <HalfHead/>
    <g transform="scale(-1 1)"><HalfHead/></g>
    <path class="cream" d="M0 -21Q4 -10 2 4H-2Q-4 -10 0 -21Z"/>
    <ellipse class="white" cy="15" rx="11.5" ry="10"/>
    <path class="tongue" d="M-3.5 19H3.5V23Q0 28 -3.5 23Z"/>
    <path class="nose" d="M-5.5 8Q0 5.5 5.5 8Q5 13.5 0 14.500Q-5 13.5 -5.5 8Z"/>
    <path class="line" d="M0 14V17M-8 17Q-4 21.5 0 17Q4 21.5 8 17"/>
  </g>
}

// The halves overlap a little, so that no seam shows between them.
view HalfHead() {
  <path class="coat" d="M26 -6L25 -37Q23 -43 18 -38L3 -21Z"/>
  <path class="inner-ear" d="M21.5 -15L21.5 -33L11 -22Z"/>
  <path class="coat" d="M-1 -25C14 -25 24 -18 27 -5L32 6L27 7L29 14C21 22 10 27 -1 27Z"/>
  <path
    class="cream"
    d="M-1 6C4 0 4 -14 12 -14C19 -14 20 -6 21 0C22 6 25 10 27 15C19 23 10 27 -1 27Z"
  />
  <g class="eye">
    <path class="nose" d="M6.5 -0.500Q8 -8 17 -6Q17 2 6.5 -0.500Z"/>
    <circle class="iris" cx="11.8" cy="-3.2" r="2.9"/>
    <circle class="nose" cx="11.8" cy="-3.2" r="1.5"/>
  </g>
}

view RaisedHead() {
  <path class="coat" d="M39 66C37 54 39 44 44 34L74 34C81 46 82 56 81 66Q60 75 39 66Z"/>
  <path class="cream" d="M54 70C54 58 60 46 72 32C80 44 82 56 80 66Q68 71 54 70Z"/>
  <g transform="translate(58 40) rotate(-52)">
    <g class="lift">
      <path class="coat dark" d="M-7 -16L-15 -39L7 -18Z"/>
      <path class="coat" d="M-19 -6L-29 -34L-3 -19Z"/>
      <path class="inner-ear" d="M-17 -13L-23 -28L-10 -19Z"/>
      <path
        class="coat"
        d="M-22 4C-22 -12 -10 -21 3 -20C11 -19 16 -14 20 -11L37 -8L37 2L16 7L10 21C-6 25 -22 20 -22 4Z"
      />
      <path class="mouth" d="M14 5L36 1L32 13L14 12Z"/>
      <path
        class="cream"
        d="M-10 14C-8 2 -2 -12 8 -12C13 -12 16 -7 21 -6L40 -4Q41 2 36 3L17 7L33 11Q35 16 28 17L12 21C4 26 -8 25 -10 14Z"
      />
      <ellipse class="nose" cx="38" cy="-4.5" rx="4.5" ry="4"/>
      <path class="line" d="M3 -6Q8 -1 14 -5"/>
      for ripple in 0..3 {
        <path class="ripple" style.--ripple={ripple} d="M46 -4Q53 6 46 16"/>
      }
    </g>
  </g>
}

view Hut() {
  <path class="planks" d="M19 124V62L60 26L101 62V124Z"/>
  <path class="seams" d="M19 76H101M19 92H101M19 108H101"/>
  <path class="eaves" d="M9 68L60 23L111 68"/>
  <path class="drift" d="M8 62L60 16L112 62"/>
  <circle class="window" cx="60" cy="82" r="27"/>
  <g transform="translate(60 88) scale(0.66)"><Head/></g>
  <path class="cream" d="M12 125Q22 112 38 120Q60 114 80 120Q98 112 108 125Z"/>
}
