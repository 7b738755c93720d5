// The state of the interface.
import ./design { Design }
import ./pages/draw { DrawPage }
import ./project { Project }

pub data App { project: Project, draw: DrawPage = DrawPage {} }

pub fn App.new(take design: Design) -> App { App { project: Project.new(design) } }
