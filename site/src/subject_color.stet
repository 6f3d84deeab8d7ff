// Subjects take these hues in turn, so that the first dozen are easy to tell apart.
const hues = [255, 150, 25, 310, 200, 110, 350, 60, 280, 175, 230, 130]

// For `style.--hue`, from which style.css works out a subject's colors.
pub fn hue(color: Int) -> Int { hues[color.floor_mod(hues.size)] }
