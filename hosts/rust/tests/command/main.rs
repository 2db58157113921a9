//! Runs the built caller. Each command has a module, and so does each thing that they share.
mod bench;
mod catalogs;
mod cut;
mod designs;
mod encodings;
mod failures;
mod pick;
mod screen;
