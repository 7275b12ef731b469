// What the cabinetmaker left in the drawer.
import ./maker { Design }

pub table Keepsake | title: Str       | fill: Literal {
  wren             | "a carved wren"  | "url(#maple)"
  top              | "a spinning top" | "url(#cherry)"
  acorn            | "a maple acorn"  | "url(#maple)"
  door_key         | "a brass key"    | "url(#brass)"
}

pub fn inside(design: Design) -> Keepsake {
  Keepsake.all[(design.number - 1 + Int(design.grade)) % Keepsake.all.size]
}

pub table note(keepsake: Keepsake) -> Str {
  :wren     => "She sang at my window all the winter that I made this. You listen as well as she did."
  :top      => "This is the first thing I ever turned. It wobbles. Keep it, and be kind to your own."
  :acorn    => "I've used up a good many trees. Plant a real one for me, and we'll call it even."
  :door_key => "It's the key to the workshop. This was my last box. The next one is yours to make."
}

table outline(keepsake: Keepsake) -> Str {
  :wren     => "M-58-20L-42-24Q-32-44-12-30Q2-14 22-14L42-50L56-42L42-2Q34 34-6 34Q-40 30-43-14Z"
  :top      => "M-5-50H5L7-22Q44-20 48-2Q36 22 8 38L0 52L-8 38Q-36 22-48-2Q-44-20-7-22Z"
  :acorn    => "M2-52L10-50L5-36Q40-32 38-4L31-2Q34 34 0 50Q-34 34-31-2L-38-4Q-40-32-3-36Z"
  :door_key => "M-20-5H66V26H56V16H48V26H38V5H-20A25 25 0 1 1-20-5ZM-32 0A12 12 0 1 0-32 .1Z"
}

table carving(keepsake: Keepsake) -> Str {
  :wren     => "M-18-6Q-6 22 30 2M-6 0Q6 8 22 0M-32-24a1.5 1.5 0 1 0 .1 0M34-16L47-42M-8 34v9h-8M6 33v10h-8"
  :top      => "M-48-2Q0 12 48-2M-38 13Q0 25 38 13M-7-22Q0-17 7-22"
  :acorn    => "M-31-2Q0 6 31-2M-34-16Q0-8 34-16M-24-28Q0-21 24-28M-18 12Q-16 28-6 36"
  :door_key => "M-10-5V5M-4-5V5M28-5V5"
}

pub view KeepsakeView(keepsake: Keepsake) {
  <g stroke-width="1.5" stroke-linecap="round" stroke-linejoin="round" fill-rule="evenodd">
    <path d={outline(keepsake)} transform="translate(4 6)" opacity="0.4"/>
    <path d={outline(keepsake)} fill={keepsake.fill} stroke="#4a2a14"/>
    <path d={carving(keepsake)} fill="none" stroke="#6b401e"/>
  </g>
}
