// Draws a variety from its group and its colors, like a plate in an old tulip book.
import ../../share/tulip { Profile, Shape }

// Each petal is drawn upright from the top of the stem, and then turned.
table outline(shape: Shape) -> Literal {
  :cup or :full => "M0 0C-26-2-32-34-26-58C-22-76-10-86 0-90C10-86 22-76 26-58C32-34 26-2 0 0Z"
  :pointed      => "M0 0C-23-2-28-28-22-50C-17-70-5-82 0-104C5-82 17-70 22-50C28-28 23-2 0 0Z"
  :ruffled      => "M0 0C-24-2-31-26-29-44Q-37-52-28-57Q-35-69-23-70Q-26-84-14-81Q-12-95-3-88Q3-98 8-87Q20-92 18-78Q31-79 26-66Q36-60 29-52C33-28 24-2 0 0Z"
}

const flame_outline = "M0-3C-12-8-21-26-21-48Q-18-36-14-32Q-18-50-15-66Q-12-52-8-46Q-10-62-6-76Q-4-66-2-62L0-85L3-60Q6-66 8-76Q10-60 8-44Q13-52 16-64Q18-48 14-30Q19-36 22-46C21-24 12-8 0-3Z"

// How far each petal is turned, from the back of the flower to its front.
fn angles(shape: Shape) -> List<Int> {
  match shape {
    :cup => [-7, 8, -16, 16, 0]
    :pointed => [-10, 11, -24, 24, 0]
    :ruffled => [-12, 14, -30, 29, -2]
    :full => [-10, 12, -28, 28, -46, 46, -20, 22, 0]
  }
}

pub view Portrait(profile: Profile) {
  live shape = profile.group.shape
  live turns = angles(@shape)

  <svg class="portrait" viewBox="0 0 200 250" aria-hidden="true">
    <path class="leaf far" d="M101 250C104 208 126 176 164 158C148 188 146 226 108 250Z"/>
    <path class="stem" d="M100 120C94 160 106 200 101 250"/>
    <path class="leaf" d="M104 250C98 204 74 168 36 146C50 180 48 226 92 250Z"/>
    for i, angle in @turns key i {
      <g class.far={i < @turns.size - 3} transform="translate(100 124) rotate({angle})">
        <path class="petal" d={outline(@shape)} fill={profile.petal.paint}/>
        if profile.flame is some(flame) {
          <path class="flame" d={flame_outline} fill={flame.paint}/>
        }
        <path class="rib" d="M0-6Q-3-40 0-74"/>
      </g>
    }
  </svg>
}
