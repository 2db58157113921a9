// Predicts the fragments that enzymes cut from DNA, and picks enzymes that tell two designs apart.

must only panic explicitly

import ./src/catalog
import ./src/fragments
