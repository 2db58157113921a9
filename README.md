# restriction
Predicts the fragments that enzymes cut from DNA, as a library for a program in Rust.
