test verdict {
  :raises, none                => :no_data
  :lowers, some(:lowers)       => :right
  :no_effect, some(:no_effect) => :right
  :no_effect, some(:lowers)    => :false_positive
  :raises, some(:no_effect)    => :missed
  :raises, some(:lowers)       => :wrong_direction
}
