test answer {
  "l5nm 725d" => "That's order 1234567."
  "15NM-7?5D" => "Is your code 15NM-725D?"
  "15MM-725D" => "Sorry, the code has a mistake in it. Did you mean 15NM-725D (if character 3 is wrong)?"
  "15NM-72"   => "Sorry, the code has too few or too many characters."
}
