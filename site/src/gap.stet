// The gap that a piece leaves when it's taken down, with all that's needed to put it back.
import ./rules/fitting { Fitting }
import ./world { GardenId }

// `index` is how many of the garden's pieces lie behind it. Nothing that's done in this tab changes
// that, since a new piece goes in front, and taking down another leaves a new gap.
pub data Gap { garden: GardenId, fitting: Fitting, index: Size }
