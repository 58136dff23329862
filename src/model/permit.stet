// A permit as it stands.
import /share/inspection_kind { InspectionKind }
import ./texts { Line }

pub data Contractor { id: Text, name: Text }
pub data Details { address: Line, work: Line, owner: Line, contractor: Contractor }

pub data Permit { details: Details, required: List<InspectionKind> }
