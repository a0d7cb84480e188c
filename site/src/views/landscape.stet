// The night behind the dogs.
import random

data Spot { x: F64, y: F64, size: F64 }

const stars: List<Spot> = scatter(70, seed: 3)
const spruces: List<Spot> = scatter(46, seed: 8)

// Each of a spot's numbers is from 0 to 1.
fn scatter(count: Size, seed: Int = 0) -> List<Spot> {
  var rng = random.new(seed), spots = List<Spot>()
  for _ in 0..count {
    spots.push(Spot { x: rng.float(), y: rng.float(), size: rng.float() })
  }

  spots.sorted_by(spot => (spot.y * 100.0).to_int_clamped(0, 100))
}

// The aurora brightens with `glow`, from 0 to 1.
pub view Landscape(glow: F64) {
  <div class="landscape" aria-hidden="true" style.--glow={glow}>
    <svg class="sky" viewBox="0 0 900 220" preserveAspectRatio="xMidYMax slice">
      for i, star in stars key i {
        <circle class="star" cx={star.x * 900.0} cy={star.y * 170.0} r={0.4 + star.size}/>
      }
      <circle class="halo" cx="545" cy="62" r="30"/>
      <circle class="moon" cx="545" cy="62" r="19"/>
    </svg>
    <div class="aurora"><i></i><i></i><i></i></div>
    <svg class="sky" viewBox="0 0 900 220" preserveAspectRatio="xMidYMax slice">
      <path
        class="far"
        d="M0 175L70 140L120 162L215 108L300 165L360 142L440 178L540 120L590 150L640 128L740 176L820 138L900 168V220H0Z"
      />
      <path
        class="caps"
        d="M215 108L252 133L230 128L218 140L204 126L180 128ZM540 120L570 138L548 135L536 146L526 135L509 138ZM820 138L850 149L824 150L814 156L797 149Z"
      />
      for i, spruce in spruces key i {
        <path
          class="spruce"
          transform="translate({spruce.x * 900.0} {204.0 + spruce.y * 12.0}) scale({0.55 + spruce.size * 0.6})"
          d="M0 -46L8 -29H4L12 -14H7L16 2H-16L-7 -14H-12L-4 -29H-8Z"
        />
      }
      <path class="snow" d="M0 208Q200 194 430 207T900 202V222H0Z"/>
    </svg>
    <div class="ground"></div>
  </div>
}
