// Adjusts a wind grid so that air flows over and around terrain, and samples it along routes.
import ./src/terrains
