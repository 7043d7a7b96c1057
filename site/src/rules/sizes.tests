expect fits(98, 900) and fits(98, 980)
expect not fits(98, 899) and not fits(98, 981)
expect size_for(980) == 98 and size_for(981) == 104
expect size_for(419) is none and size_for(1761) is none
expect age_label(98) == "2–3 years" and age_label(176) == "15–16 years"

test "no height falls between two sizes" {
  for height in 420..=1760 { expect size_for(height) is not none }
}
