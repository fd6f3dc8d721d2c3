// The buildings behind the plaza. The ground is at y = 0, and the page's middle is at x = 0.
import random
import ./tour { City }

pub const half_width = 1600

// Each is an SVG path.
pub data Rooftops { walls: Text = "", windows: Text = "" }

pub fn rooftops(seed: Int) -> Rooftops {
  var rng = random.new(seed)
  var town = Rooftops {}
  var left = -half_width
  while left < half_width {
    (bays, floors) = (rng.between(2, 5), rng.between(2, 6))
    width = bays * 10 + 6
    town.walls.add("M{left} 0v{-floors * 11 - 6}h{width}V0z")
    for window in 0..bays * floors {
      (bay, floor) = (window % bays, window / bays + 1)
      if rng.chance(0.25) {
        town.windows.add("M{left + 6 + bay * 10} {-floor * 11}h4v5h-4z")
      }
    }

    left += width + rng.below(6)
  }

  town
}

// An outline that's at most 160 wide and 150 high.
pub fn landmark(city: City) -> Text {
  match city {
    :auckland => "M-13 0L-5-24V-80L-12-88V-93H-16V-100H-10V-109H-4L-1-150H1L4-109H10V-100H16V-93H12"
      + "V-88L5-80V-24L13 0Z M28-8L50-62V-8Z M54-8V-50L74-8Z M26-5H78L72 0H32Z"
    :sydney =>
      "M-80 0V-12H80V0Z M-58-14Q-60-38-76-52Q-46-50-34-14Z M-30-14Q-32-50-50-74Q-12-68 0-14Z"
        + "M4-14Q2-62-16-98Q28-84 36-14Z M40-14Q48-48 78-54Q66-36 66-14Z"
    :tokyo => "M-20 0V-18H-46L-18-30V-42H-41L-15-54V-66H-36L-12-78V-89H-31L-9-101V-110H-26L-2-124"
      + "L0-150L2-124L26-110H9V-101L31-89H12V-78L36-66H15V-54L41-42H18V-30L46-18H20V0Z"
    :shanghai => "M-28 0L-8-36A18 18 0 0 1-5-69V-96A12 12 0 0 1-3-118L0-150L3-118A12 12 0 0 1 5-96"
      + "V-69A18 18 0 0 1 8-36L28 0H19L4-28V0H-4V-28L-19 0Z M42 0L49-118H69L76 0Z M53-112H65L64-101H54Z"
    :mumbai =>
      "M-70 0V-56H-36V-88L-30-102L-24-88V-76H24V-88L30-102L36-88V-56H70V0H60V-24L51-36L42-24"
        + "V0H17V-38Q15-52 0-62Q-15-52-17-38V0H-42V-24L-51-36L-60-24V0Z"
    :dubai => "M-42 0V-22H-36V-52H-31V-84H-26V-112H-23L-21-150L-19-120H-16V-98H-12V-68H-7V-38H0V0Z"
      + "M32 0V-104H35V-88Q88-56 66 0Z"
    :cairo => "M-80 0L-8-92L64 0Z M40-38L58-60L104 0H70Z"
    :paris =>
      "M-42 0L-25-32H-29V-38H-22L-12-66H-15V-71H-10Q-4-100-3-130H-5V-136H-2L0-150L2-136H5V-130H3"
        + "Q4-100 10-71H15V-66H12L22-38H29V-32H25L42 0H26Q0-46-26 0Z M-11-39H11L5-64H-5Z"
    :london =>
      "M-70 0V-40L-66-52L-62-40H-44L-40-52L-36-40H-18L-14-52L-10-40H8V-82H4V-112H9L16-126H18L22-150"
        + "L26-126H28L35-112H40V-82H36V0Z M11-97A11 11 0 0 0 33-97A11 11 0 0 0 11-97Z M21-96V-106H23V-96Z"
    :rio =>
      "M-80 0Q-40-14-22-56Q-16-68-8-70L-6-114L-36-118V-125H-5A7 7 0 1 1 5-125H36V-118L6-114L8-70"
        + "Q22-66 28-36Q36-12 60 0Z"
    :new_york =>
      "M-50 0V-28H-44V-46H-39V-100H-34V-112H-28V-122H-26L-24-150L-22-122H-20V-112H-14V-100H-9"
        + "V-46H-4V-28H2V0Z M22 0V-40H27V-78H30Q31-98 38-106L40-130L42-106Q49-98 50-78H53V-40H58V0Z"
    :san_francisco =>
      "M-90-22V-28H-86Q-60-48-49-92V-104H-41V-92Q0 10 41-92V-104H49V-92Q60-48 86-28H90V-22H49V0"
        + "H41V-22H-41V0H-49V-22Z M-80-28H-49V-80Q-60-46-80-28Z M80-28H49V-80Q60-46 80-28Z"
        + "M-41-28H41V-82Q0 8-41-82Z"
  }
}
