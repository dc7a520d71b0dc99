// The terms that the claims use. The code is proved against these, so they're written out from the
// records' fields, and call none of it. Each stage of the examination has a part.
//
// `opaque` changes no meaning. It keeps the prover out of a large term until it has to look inside.

part rules/runs, rules/pauses, rules/verdicts, rules/levels, rules/bottleneck, rules/peak
part rules/cap, rules/goal, rules/report

import ../scaling { Options, Report }
import ./audit { Field, Inconsistency, Mismatch }
import ./bottleneck { Bottleneck, Reading }
import ./cap { Cap }
import ./curve { Curve }
import ./goal { Answer, ExtrapolatedBound, Goal, Miss, Reason }
import ./levels { Demand, Level }
import ./peak { Decline, Downturn, Measured, Peak, Point }
import ./run { Run, Usage }
import ./screening { Finding }
