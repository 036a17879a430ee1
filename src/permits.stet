// Permits to work, each of which hands some parts over to a crew.
import ./circuit { Id }

pub data Permit { name: Text, parts: List<Id> }
