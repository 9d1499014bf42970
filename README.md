# Rollback for a Ball Game

A library for Rust that runs a small networked ball game. It guesses missing inputs, replays when they arrive, and says which effects to keep or cancel.
