// What the notes on unreadable folders and on mount points both list.
import ./survey { Obstacle }

// An obstacle stopped just the later survey, both of them, or just the earlier one.
pub type When = now | still | before

// A path where a survey was stopped.
pub data Obstruction { names: List<Text>, obstacle: Obstacle, when: When }
