// Drawings of a hen and her egg. Each hen's colors are in style.css.
import ../rules/bird { Patches }
import ../rules/hens { Hen }

pub type Pose = standing | walking | pecking | wallowing | preening | fighting | glaring | asleep

// She's drawn with her feet at the origin, facing right.
pub view Figure(
  hen: Hen,
  pose: Pose = :standing,
  is_ruffled: Bool = false,
  patches: Patches = 0,
  is_crowned: Bool = false,
) {
  <g class="figure hen-{hen.name} pose-{pose.name}">
    <path class="leg far" d="M -4 -14 V -1 h 7 m -7 0 l -3 1"/>
    <path class="leg" d="M 5 -14 V 0 h 7 m -7 0 l -3 1"/>
    <g class="trunk">
      <Body hen={hen} is_ruffled={is_ruffled}/>
      <Head hen={hen} pose={pose} is_crowned={is_crowned}/>
      for index, (x, y) in patch_spots[..patches] key index {
        <path class="patch" transform="translate({x} {y})" d={patch_outline}/>
      }
    </g>
  </g>
}

// On her back, her breast, her wing and her belly.
const patch_spots = [(-17, -32), (16, -22), (-1, -32), (-3, -17)]

const patch_outline =
  "M -7 0 l 2 -2 l 0 -3 l 4 1 l 3 -2 l 2 3 l 3 1 l -1 3 l 0 3 l -4 0 l -3 2 l -2 -3 z"

view Body(hen: Hen, is_ruffled: Bool) {
  if hen == :button {
    <path class="tail" d="M -22 -22 a 8 8 0 0 1 -10 -13 a 8 8 0 0 1 6 -14 a 8 8 0 0 1 14 8 z"/>
  } else {
    <path
      class="tail"
      d="M -23 -24 Q -42 -36 -41 -47 l 7 2 Q -41 -54 -36 -59 l 7 6 Q -30 -62 -25 -62 Q -16 -52 -11 -37 z"
    />
  }
  if is_ruffled {
    <path class="body" d="M -19 -36 l 0 -14 l 6 10 l 4 -15 l 4 13 l 6 -10 l 2 14 z"/>
  }
  <path
    class="body"
    d="M 22 -42 C 32 -28 25 -9 2 -9 C -17 -9 -28 -20 -28 -41 C -18 -37 -8 -38 4 -44 z"
  />
  <g class="arm">
    <path
      class="wing"
      d="M 11 -31 C 5 -39 -10 -35 -21 -32 C -17 -19 -2 -14 7 -20 Q 13 -25 11 -31 z"
    />
    <path class="marks" d="M -14 -29 q 8 2 15 0 M -9 -24 q 6 2 12 -1"/>
  </g>
  if hen == :pepper {
    <path
      class="marks bars"
      d="M -22 -36 q -1 10 4 17 M -13 -36 q -2 12 3 23 M -4 -38 q -2 14 3 27 M 6 -34 q 0 12 3 22 M 16 -30 q 2 7 1 14"
    />
  }
}

view Head(hen: Hen, pose: Pose, is_crowned: Bool) {
  <g class="head">
    if hen is :duchess | :juniper | :olive {
      <path class="comb" d="M 14 -62 q 1 -6 5 -4 q 5 -2 6 6 z"/>
    } else if hen != :button {
      <path class="comb" d="M 11 -60 q -4 -9 3 -8 q 2 -8 6 -1 q 7 -4 5 9 z"/>
    }
    <path class="beak" d="M 25 -58 l 10 4 l -10 4 z"/>
    <path
      class="neck"
      d="M 1 -40 C 6 -48 6 -63 17 -64 C 27 -64 28 -55 26 -48 Q 28 -39 26 -31 l -5 -3 l -3 5 l -4 -6 l -5 2 l -2 -6 z"
    />
    if hen is :juniper | :olive | :button {
      <path class="wing" d="M 16 -50 q -2 9 6 9 q 8 -1 5 -9 q -5 2 -11 0 z"/>
    } else {
      <path class="comb" d="M 24 -51 q 6 7 1 9 q -5 -1 -1 -9 z"/>
    }
    if hen == :button {
      <path
        class="neck"
        d="M 8 -55 a 5 5 0 0 1 -1 -10 a 6 6 0 0 1 10 -5 a 6 6 0 0 1 9 9 q -9 -2 -18 6 z"
      />
    } else if hen == :clover {
      <path class="tail" d="M 13 -62 q -7 -9 -12 -4 q 1 6 8 9 z"/>
    }
    if is_crowned {
      <path class="crown" d="M 9 -61 L 6 -75 l 6.5 5 l 4.5 -8 l 4.5 8 l 6.5 -5 L 25 -61 z"/>
    }
    <Eye pose={pose}/>
  </g>
}

view Eye(pose: Pose) {
  if pose == :asleep {
    <path class="lid" d="M 17 -56 q 3 3 6 0"/>
  } else {
    <circle class="eye" cx="20" cy="-56" r="2.5"/>
  }
  if pose is :fighting | :glaring {
    <path class="lid" d="M 16 -61 l 8 3"/>
  }
}

// Her head and shoulders in a disc of radius 22, around the origin.
pub view Cameo(hen: Hen, is_crowned: Bool) {
  <g class="figure hen-{hen.name}">
    <circle class="disc" r="22"/>
    <g transform="scale(0.85) translate(-17 51)">
      <Head hen={hen} pose={:standing} is_crowned={is_crowned}/>
    </g>
  </g>
}

// A cameo to put beside her name in text.
pub view Portrait(hen: Hen, is_crowned: Bool = false) {
  <svg class="portrait" viewBox="-24 -24 48 48" aria-hidden="true">
    <Cameo hen={hen} is_crowned={is_crowned}/>
  </svg>
}

pub const egg_outline = "M 0 -17 C 8 -17 13 -4 13 4 A 13 13 0 0 1 -13 4 C -13 -4 -8 -17 0 -17 z"

pub view Egg(hen: Hen) {
  <g class="hen-{hen.name}">
    <path class="shell" d={egg_outline}/>
    if hen is :hazel | :olive {
      <path class="speckles" d="M 4 -7 h 0 M 7 2 h 0 M -1 1 h 0 M 3 10 h 0 M -6 8 h 0"/>
    }
    <path class="shine" d="M -8 -1 q 1 -8 5 -11"/>
  </g>
}
