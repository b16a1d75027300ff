// What a touch on the forest can do.
import icons { Drawing }

pub table Tool | label: Str | key: Str | icon: Drawing  | hint: Str {
  look         | "Look"     | "1"      | icons.search   | "Touch a fallen log to peel it open."
  plant        | "Plant"    | "2"      | icons.sprout   | "Touch the floor to plant a spruce. Close neighbors compete for water."
  water        | "Water"    | "3"      | icons.droplets | "Touch a tree to quicken its resin, and wash off beetles and scent."
  fell         | "Fell"     | "4"      | icons.axe      | "Touch a tree to fell it. A fresh log draws beetles."
  strip        | "Strip"    | "5"      | icons.slice    | "Touch a fallen log to strip it, which kills its young."
}

pub table Speed | label: Str     | factor: F32 | icon: Drawing {
  paused        | "Pause"        | 0           | icons.pause
  normal        | "Play"         | 1           | icons.play
  fast          | "Fast forward" | 4           | icons.fast_forward
}
