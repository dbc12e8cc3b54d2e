// What the picture beside the table shows.
import ./remarks { Speaker }

pub type Subject = plan | doorstep(Speaker) | finale
