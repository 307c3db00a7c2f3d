# Next Line Failure Studies

A grid study server for control room trainees. A console sends it a network over TCP, as one line of JSON.
