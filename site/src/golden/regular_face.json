{"cuts":[{"from":{"x":461,"y":279},"to":{"x":470,"y":263}},{"from":{"x":169,"y":279},"to":{"x":160,"y":263}},{"from":{"x":470,"y":263},"to":{"x":480,"y":248}},{"from":{"x":160,"y":263},"to":{"x":150,"y":248}},{"from":{"x":480,"y":248},"to":{"x":493,"y":237}},{"from":{"x":150,"y":248},"to":{"x":137,"y":237}},{"from":{"x":493,"y":237},"to":{"x":507,"y":225}},{"from":{"x":137,"y":237},"to":{"x":123,"y":225}},{"from":{"x":507,"y":225},"to":{"x":522,"y":215}},{"from":{"x":123,"y":225},"to":{"x":108,"y":215}},{"from":{"x":522,"y":215},"to":{"x":539,"y":208}},{"from":{"x":108,"y":215},"to":{"x":91,"y":208}},{"from":{"x":539,"y":208},"to":{"x":543,"y":207}},{"from":{"x":91,"y":208},"to":{"x":87,"y":207}},{"from":{"x":511,"y":410},"to":{"x":259,"y":350}},{"from":{"x":119,"y":410},"to":{"x":371,"y":350}},{"from":{"x":259,"y":350},"to":{"x":253,"y":367}},{"from":{"x":371,"y":350},"to":{"x":377,"y":367}},{"from":{"x":253,"y":367},"to":{"x":246,"y":384}},{"from":{"x":377,"y":367},"to":{"x":384,"y":384}},{"from":{"x":246,"y":384},"to":{"x":240,"y":401}},{"from":{"x":384,"y":384},"to":{"x":390,"y":401}},{"from":{"x":240,"y":401},"to":{"x":230,"y":416}},{"from":{"x":390,"y":401},"to":{"x":400,"y":416}},{"from":{"x":230,"y":416},"to":{"x":220,"y":431}},{"from":{"x":400,"y":416},"to":{"x":410,"y":431}},{"from":{"x":220,"y":431},"to":{"x":208,"y":444}},{"from":{"x":410,"y":431},"to":{"x":422,"y":444}},{"from":{"x":208,"y":444},"to":{"x":199,"y":455}},{"from":{"x":422,"y":444},"to":{"x":431,"y":455}},{"from":{"x":170,"y":186},"to":{"x":166,"y":195},"day":8},{"from":{"x":165,"y":196},"to":{"x":162,"y":202},"day":8},{"from":{"x":166,"y":195},"to":{"x":165,"y":195},"day":8},{"from":{"x":165,"y":195},"to":{"x":165,"y":196},"day":8},{"from":{"x":457,"y":184},"to":{"x":460,"y":190},"day":8},{"from":{"x":460,"y":190},"to":{"x":462,"y":195},"day":8},{"from":{"x":462,"y":195},"to":{"x":465,"y":200},"day":8},{"from":{"x":150,"y":204},"to":{"x":145,"y":205},"day":8},{"from":{"x":145,"y":205},"to":{"x":144,"y":205},"day":8},{"from":{"x":162,"y":202},"to":{"x":158,"y":203},"day":8},{"from":{"x":158,"y":203},"to":{"x":150,"y":204},"day":8},{"from":{"x":465,"y":200},"to":{"x":465,"y":200},"day":8},{"from":{"x":471,"y":201},"to":{"x":480,"y":202},"day":8},{"from":{"x":465,"y":200},"to":{"x":471,"y":201},"day":8},{"from":{"x":480,"y":202},"to":{"x":482,"y":202},"day":8},{"from":{"x":145,"y":205},"to":{"x":150,"y":205},"day":8},{"from":{"x":144,"y":205},"to":{"x":145,"y":205},"day":8},{"from":{"x":162,"y":207},"to":{"x":165,"y":207},"day":8},{"from":{"x":150,"y":205},"to":{"x":162,"y":207},"day":8},{"from":{"x":178,"y":208},"to":{"x":180,"y":208},"day":8},{"from":{"x":165,"y":207},"to":{"x":178,"y":208},"day":8},{"from":{"x":195,"y":210},"to":{"x":195,"y":210},"day":8},{"from":{"x":180,"y":208},"to":{"x":195,"y":210},"day":8},{"from":{"x":195,"y":210},"to":{"x":197,"y":210},"day":8},{"from":{"x":197,"y":210},"to":{"x":210,"y":211},"day":8},{"from":{"x":211,"y":211},"to":{"x":225,"y":213},"day":8},{"from":{"x":210,"y":211},"to":{"x":211,"y":211},"day":8},{"from":{"x":228,"y":213},"to":{"x":240,"y":214},"day":8},{"from":{"x":225,"y":213},"to":{"x":228,"y":213},"day":8},{"from":{"x":245,"y":215},"to":{"x":255,"y":216},"day":8},{"from":{"x":240,"y":214},"to":{"x":245,"y":215},"day":8},{"from":{"x":261,"y":216},"to":{"x":270,"y":217},"day":8},{"from":{"x":255,"y":216},"to":{"x":261,"y":216},"day":8},{"from":{"x":278,"y":218},"to":{"x":285,"y":219},"day":8},{"from":{"x":270,"y":217},"to":{"x":278,"y":218},"day":8},{"from":{"x":295,"y":220},"to":{"x":300,"y":220},"day":8},{"from":{"x":285,"y":219},"to":{"x":295,"y":220},"day":8},{"from":{"x":312,"y":222},"to":{"x":315,"y":222},"day":8},{"from":{"x":300,"y":220},"to":{"x":312,"y":222},"day":8},{"from":{"x":329,"y":224},"to":{"x":330,"y":224},"day":8},{"from":{"x":315,"y":222},"to":{"x":329,"y":224},"day":8},{"from":{"x":330,"y":224},"to":{"x":338,"y":225},"day":8},{"from":{"x":338,"y":225},"to":{"x":345,"y":226},"day":8},{"from":{"x":346,"y":226},"to":{"x":360,"y":228},"day":8},{"from":{"x":345,"y":226},"to":{"x":346,"y":226},"day":8},{"from":{"x":363,"y":228},"to":{"x":375,"y":230},"day":8},{"from":{"x":360,"y":228},"to":{"x":363,"y":228},"day":8},{"from":{"x":380,"y":230},"to":{"x":390,"y":232},"day":8},{"from":{"x":375,"y":230},"to":{"x":380,"y":230},"day":8},{"from":{"x":398,"y":233},"to":{"x":405,"y":234},"day":8},{"from":{"x":390,"y":232},"to":{"x":398,"y":233},"day":8},{"from":{"x":415,"y":235},"to":{"x":420,"y":236},"day":8},{"from":{"x":405,"y":234},"to":{"x":415,"y":235},"day":8},{"from":{"x":433,"y":238},"to":{"x":435,"y":238},"day":8},{"from":{"x":420,"y":236},"to":{"x":433,"y":238},"day":8},{"from":{"x":435,"y":238},"to":{"x":449,"y":240},"day":8},{"from":{"x":449,"y":240},"to":{"x":450,"y":240},"day":8},{"from":{"x":450,"y":240},"to":{"x":465,"y":242},"day":8},{"from":{"x":450,"y":240},"to":{"x":450,"y":240},"day":8},{"from":{"x":467,"y":242},"to":{"x":480,"y":244},"day":8},{"from":{"x":465,"y":242},"to":{"x":467,"y":242},"day":8},{"from":{"x":480,"y":244},"to":{"x":483,"y":244},"day":8},{"from":{"x":488,"y":248},"to":{"x":490,"y":248},"day":8},{"from":{"x":480,"y":247},"to":{"x":488,"y":248},"day":8},{"from":{"x":420,"y":209},"to":{"x":419,"y":209},"day":8},{"from":{"x":419,"y":209},"to":{"x":415,"y":210},"day":8},{"from":{"x":435,"y":208},"to":{"x":433,"y":208},"day":8},{"from":{"x":433,"y":208},"to":{"x":420,"y":209},"day":8},{"from":{"x":450,"y":206},"to":{"x":446,"y":206},"day":8},{"from":{"x":446,"y":206},"to":{"x":435,"y":208},"day":8},{"from":{"x":465,"y":204},"to":{"x":460,"y":205},"day":8},{"from":{"x":460,"y":205},"to":{"x":450,"y":206},"day":8},{"from":{"x":480,"y":203},"to":{"x":473,"y":203},"day":8},{"from":{"x":473,"y":203},"to":{"x":465,"y":204},"day":8},{"from":{"x":482,"y":202},"to":{"x":480,"y":203},"day":8},{"from":{"x":300,"y":224},"to":{"x":299,"y":224},"day":8},{"from":{"x":299,"y":224},"to":{"x":291,"y":225},"day":8},{"from":{"x":315,"y":222},"to":{"x":312,"y":222},"day":8},{"from":{"x":312,"y":222},"to":{"x":300,"y":224},"day":8},{"from":{"x":330,"y":220},"to":{"x":325,"y":220},"day":8},{"from":{"x":325,"y":220},"to":{"x":315,"y":222},"day":8},{"from":{"x":345,"y":218},"to":{"x":339,"y":219},"day":8},{"from":{"x":339,"y":219},"to":{"x":330,"y":220},"day":8},{"from":{"x":360,"y":216},"to":{"x":352,"y":217},"day":8},{"from":{"x":352,"y":217},"to":{"x":345,"y":218},"day":8},{"from":{"x":375,"y":215},"to":{"x":366,"y":216},"day":8},{"from":{"x":366,"y":216},"to":{"x":360,"y":216},"day":8},{"from":{"x":390,"y":213},"to":{"x":379,"y":214},"day":8},{"from":{"x":379,"y":214},"to":{"x":375,"y":215},"day":8},{"from":{"x":405,"y":211},"to":{"x":393,"y":213},"day":8},{"from":{"x":393,"y":213},"to":{"x":390,"y":213},"day":8},{"from":{"x":415,"y":210},"to":{"x":406,"y":211},"day":8},{"from":{"x":406,"y":211},"to":{"x":405,"y":211},"day":8},{"from":{"x":195,"y":239},"to":{"x":194,"y":239},"day":8},{"from":{"x":194,"y":239},"to":{"x":190,"y":240},"day":8},{"from":{"x":210,"y":237},"to":{"x":207,"y":237},"day":8},{"from":{"x":207,"y":237},"to":{"x":195,"y":239},"day":8},{"from":{"x":225,"y":235},"to":{"x":220,"y":235},"day":8},{"from":{"x":220,"y":235},"to":{"x":210,"y":237},"day":8},{"from":{"x":240,"y":232},"to":{"x":233,"y":233},"day":8},{"from":{"x":233,"y":233},"to":{"x":225,"y":235},"day":8},{"from":{"x":255,"y":230},"to":{"x":246,"y":231},"day":8},{"from":{"x":246,"y":231},"to":{"x":240,"y":232},"day":8},{"from":{"x":270,"y":228},"to":{"x":260,"y":230},"day":8},{"from":{"x":260,"y":230},"to":{"x":255,"y":230},"day":8},{"from":{"x":285,"y":226},"to":{"x":273,"y":228},"day":8},{"from":{"x":273,"y":228},"to":{"x":270,"y":228},"day":8},{"from":{"x":291,"y":225},"to":{"x":286,"y":226},"day":8},{"from":{"x":286,"y":226},"to":{"x":285,"y":226},"day":8},{"from":{"x":150,"y":248},"to":{"x":144,"y":249},"day":8},{"from":{"x":144,"y":249},"to":{"x":137,"y":250},"day":8},{"from":{"x":150,"y":246},"to":{"x":149,"y":246},"day":8},{"from":{"x":165,"y":244},"to":{"x":155,"y":245},"day":8},{"from":{"x":155,"y":245},"to":{"x":150,"y":246},"day":8},{"from":{"x":180,"y":242},"to":{"x":168,"y":243},"day":8},{"from":{"x":168,"y":243},"to":{"x":165,"y":244},"day":8},{"from":{"x":190,"y":240},"to":{"x":181,"y":241},"day":8},{"from":{"x":181,"y":241},"to":{"x":180,"y":242},"day":8},{"from":{"x":523,"y":238},"to":{"x":525,"y":237},"day":8},{"from":{"x":515,"y":240},"to":{"x":523,"y":238},"day":8},{"from":{"x":534,"y":234},"to":{"x":540,"y":231},"day":8},{"from":{"x":525,"y":237},"to":{"x":534,"y":234},"day":8},{"from":{"x":545,"y":230},"to":{"x":555,"y":226},"day":8},{"from":{"x":540,"y":231},"to":{"x":545,"y":230},"day":8},{"from":{"x":490,"y":248},"to":{"x":495,"y":247},"day":8},{"from":{"x":500,"y":245},"to":{"x":510,"y":242},"day":8},{"from":{"x":495,"y":247},"to":{"x":500,"y":245},"day":8},{"from":{"x":511,"y":241},"to":{"x":515,"y":240},"day":8},{"from":{"x":510,"y":242},"to":{"x":511,"y":241},"day":8},{"from":{"x":75,"y":230},"to":{"x":74,"y":230},"day":8},{"from":{"x":90,"y":235},"to":{"x":83,"y":233},"day":8},{"from":{"x":83,"y":233},"to":{"x":75,"y":230},"day":8},{"from":{"x":105,"y":240},"to":{"x":105,"y":240},"day":8},{"from":{"x":105,"y":240},"to":{"x":90,"y":235},"day":8},{"from":{"x":105,"y":240},"to":{"x":105,"y":240},"day":8},{"from":{"x":120,"y":245},"to":{"x":105,"y":240},"day":8},{"from":{"x":135,"y":249},"to":{"x":127,"y":247},"day":8},{"from":{"x":127,"y":247},"to":{"x":120,"y":245},"day":8},{"from":{"x":137,"y":250},"to":{"x":135,"y":249},"day":8},{"from":{"x":469,"y":144},"to":{"x":467,"y":144},"day":8},{"from":{"x":157,"y":146},"to":{"x":159,"y":147},"day":8},{"from":{"x":467,"y":144},"to":{"x":468,"y":150},"day":8},{"from":{"x":468,"y":150},"to":{"x":468,"y":153},"day":8},{"from":{"x":468,"y":153},"to":{"x":470,"y":163},"day":8},{"from":{"x":159,"y":147},"to":{"x":159,"y":150},"day":8},{"from":{"x":159,"y":150},"to":{"x":157,"y":157},"day":8},{"from":{"x":157,"y":157},"to":{"x":156,"y":165},"day":8},{"from":{"x":156,"y":165},"to":{"x":156,"y":165},"day":8},{"from":{"x":470,"y":163},"to":{"x":472,"y":165},"day":8},{"from":{"x":472,"y":165},"to":{"x":480,"y":175},"day":8},{"from":{"x":480,"y":175},"to":{"x":482,"y":177},"day":8},{"from":{"x":150,"y":173},"to":{"x":147,"y":177},"day":8},{"from":{"x":147,"y":177},"to":{"x":145,"y":180},"day":8},{"from":{"x":156,"y":165},"to":{"x":154,"y":169},"day":8},{"from":{"x":154,"y":169},"to":{"x":150,"y":173},"day":8},{"from":{"x":482,"y":177},"to":{"x":491,"y":180},"day":8},{"from":{"x":491,"y":180},"to":{"x":495,"y":181},"day":8},{"from":{"x":497,"y":182},"to":{"x":499,"y":182},"day":8},{"from":{"x":495,"y":181},"to":{"x":497,"y":182},"day":8},{"from":{"x":145,"y":180},"to":{"x":144,"y":180},"day":8},{"from":{"x":135,"y":183},"to":{"x":128,"y":185},"day":8},{"from":{"x":144,"y":180},"to":{"x":137,"y":182},"day":8},{"from":{"x":137,"y":182},"to":{"x":135,"y":183},"day":8},{"from":{"x":499,"y":182},"to":{"x":510,"y":183},"day":8},{"from":{"x":514,"y":184},"to":{"x":516,"y":184},"day":8},{"from":{"x":510,"y":183},"to":{"x":514,"y":184},"day":8},{"from":{"x":120,"y":186},"to":{"x":112,"y":187},"day":8},{"from":{"x":112,"y":187},"to":{"x":110,"y":187},"day":8},{"from":{"x":128,"y":185},"to":{"x":125,"y":185},"day":8},{"from":{"x":125,"y":185},"to":{"x":120,"y":186},"day":8},{"from":{"x":516,"y":184},"to":{"x":524,"y":185},"day":8},{"from":{"x":105,"y":188},"to":{"x":103,"y":188},"day":8},{"from":{"x":110,"y":187},"to":{"x":105,"y":188},"day":8},{"from":{"x":349,"y":171},"to":{"x":346,"y":180},"day":17},{"from":{"x":345,"y":184},"to":{"x":342,"y":192},"day":17},{"from":{"x":342,"y":192},"to":{"x":342,"y":195},"day":17},{"from":{"x":346,"y":180},"to":{"x":346,"y":181},"day":17},{"from":{"x":346,"y":181},"to":{"x":345,"y":184},"day":17},{"from":{"x":342,"y":195},"to":{"x":339,"y":204},"day":17},{"from":{"x":339,"y":204},"to":{"x":337,"y":210},"day":17},{"from":{"x":337,"y":210},"to":{"x":336,"y":216},"day":17},{"from":{"x":336,"y":216},"to":{"x":335,"y":219},"day":17},{"from":{"x":338,"y":225},"to":{"x":336,"y":231},"day":17},{"from":{"x":336,"y":231},"to":{"x":332,"y":240},"day":17},{"from":{"x":330,"y":247},"to":{"x":328,"y":253},"day":17},{"from":{"x":328,"y":253},"to":{"x":327,"y":255},"day":17},{"from":{"x":332,"y":240},"to":{"x":332,"y":242},"day":17},{"from":{"x":332,"y":242},"to":{"x":330,"y":247},"day":17},{"from":{"x":327,"y":255},"to":{"x":324,"y":264},"day":17},{"from":{"x":324,"y":264},"to":{"x":323,"y":270},"day":17},{"from":{"x":323,"y":270},"to":{"x":321,"y":276},"day":17},{"from":{"x":321,"y":276},"to":{"x":318,"y":285},"day":17},{"from":{"x":315,"y":294},"to":{"x":314,"y":299},"day":17},{"from":{"x":314,"y":299},"to":{"x":313,"y":300},"day":17},{"from":{"x":318,"y":285},"to":{"x":317,"y":287},"day":17},{"from":{"x":317,"y":287},"to":{"x":315,"y":294},"day":17},{"from":{"x":313,"y":300},"to":{"x":310,"y":310},"day":17},{"from":{"x":310,"y":310},"to":{"x":309,"y":315},"day":17},{"from":{"x":309,"y":315},"to":{"x":307,"y":322},"day":17},{"from":{"x":307,"y":322},"to":{"x":305,"y":330},"day":17},{"from":{"x":305,"y":330},"to":{"x":304,"y":334},"day":17},{"from":{"x":304,"y":334},"to":{"x":301,"y":345},"day":17},{"from":{"x":300,"y":347},"to":{"x":297,"y":357},"day":17},{"from":{"x":297,"y":357},"to":{"x":297,"y":357},"day":17},{"from":{"x":301,"y":345},"to":{"x":301,"y":346},"day":17},{"from":{"x":301,"y":346},"to":{"x":300,"y":347},"day":17},{"from":{"x":296,"y":369},"to":{"x":295,"y":370},"day":17},{"from":{"x":295,"y":370},"to":{"x":295,"y":375},"day":17},{"from":{"x":295,"y":375},"to":{"x":293,"y":383},"day":17},{"from":{"x":293,"y":383},"to":{"x":292,"y":390},"day":17},{"from":{"x":292,"y":390},"to":{"x":290,"y":395},"day":17},{"from":{"x":290,"y":395},"to":{"x":289,"y":402},"day":17},{"from":{"x":272,"y":173},"to":{"x":275,"y":180},"day":17},{"from":{"x":275,"y":180},"to":{"x":278,"y":188},"day":17},{"from":{"x":278,"y":188},"to":{"x":280,"y":195},"day":17},{"from":{"x":280,"y":195},"to":{"x":285,"y":208},"day":17},{"from":{"x":285,"y":208},"to":{"x":286,"y":210},"day":17},{"from":{"x":286,"y":210},"to":{"x":286,"y":211},"day":17},{"from":{"x":286,"y":211},"to":{"x":288,"y":219},"day":17},{"from":{"x":288,"y":228},"to":{"x":293,"y":240},"day":17},{"from":{"x":293,"y":240},"to":{"x":297,"y":252},"day":17},{"from":{"x":297,"y":252},"to":{"x":298,"y":255},"day":17},{"from":{"x":298,"y":255},"to":{"x":300,"y":260},"day":17},{"from":{"x":300,"y":260},"to":{"x":303,"y":270},"day":17},{"from":{"x":303,"y":270},"to":{"x":305,"y":275},"day":17},{"from":{"x":305,"y":275},"to":{"x":309,"y":285},"day":17},{"from":{"x":309,"y":285},"to":{"x":313,"y":298},"day":17},{"from":{"x":313,"y":298},"to":{"x":314,"y":300},"day":17},{"from":{"x":314,"y":300},"to":{"x":315,"y":304},"day":17},{"from":{"x":315,"y":304},"to":{"x":318,"y":315},"day":17},{"from":{"x":318,"y":315},"to":{"x":320,"y":320},"day":17},{"from":{"x":320,"y":320},"to":{"x":323,"y":330},"day":17},{"from":{"x":323,"y":330},"to":{"x":326,"y":341},"day":17},{"from":{"x":326,"y":341},"to":{"x":327,"y":345},"day":17},{"from":{"x":327,"y":345},"to":{"x":330,"y":353},"day":17},{"from":{"x":330,"y":353},"to":{"x":333,"y":360},"day":17},{"from":{"x":333,"y":369},"to":{"x":334,"y":375},"day":17},{"from":{"x":334,"y":375},"to":{"x":335,"y":380},"day":17},{"from":{"x":335,"y":380},"to":{"x":337,"y":390},"day":17},{"from":{"x":337,"y":390},"to":{"x":340,"y":400},"day":17},{"from":{"x":340,"y":400},"to":{"x":341,"y":401},"day":17},{"from":{"x":289,"y":402},"to":{"x":290,"y":405},"day":17},{"from":{"x":290,"y":405},"to":{"x":293,"y":413},"day":17},{"from":{"x":293,"y":413},"to":{"x":296,"y":420},"day":17},{"from":{"x":296,"y":420},"to":{"x":300,"y":431},"day":17},{"from":{"x":300,"y":431},"to":{"x":301,"y":435},"day":17},{"from":{"x":301,"y":435},"to":{"x":302,"y":437},"day":17},{"from":{"x":302,"y":437},"to":{"x":307,"y":450},"day":17},{"from":{"x":307,"y":450},"to":{"x":311,"y":461},"day":17},{"from":{"x":311,"y":461},"to":{"x":312,"y":465},"day":17},{"from":{"x":312,"y":465},"to":{"x":315,"y":472},"day":17},{"from":{"x":315,"y":472},"to":{"x":316,"y":475},"day":17},{"from":{"x":341,"y":401},"to":{"x":339,"y":405},"day":17},{"from":{"x":339,"y":405},"to":{"x":337,"y":412},"day":17},{"from":{"x":337,"y":412},"to":{"x":334,"y":420},"day":17},{"from":{"x":330,"y":430},"to":{"x":329,"y":434},"day":17},{"from":{"x":329,"y":434},"to":{"x":328,"y":435},"day":17},{"from":{"x":334,"y":420},"to":{"x":333,"y":423},"day":17},{"from":{"x":333,"y":423},"to":{"x":330,"y":430},"day":17},{"from":{"x":328,"y":435},"to":{"x":325,"y":445},"day":17},{"from":{"x":325,"y":445},"to":{"x":323,"y":450},"day":17},{"from":{"x":323,"y":450},"to":{"x":321,"y":456},"day":17},{"from":{"x":321,"y":456},"to":{"x":317,"y":465},"day":17},{"from":{"x":315,"y":472},"to":{"x":314,"y":475},"day":17},{"from":{"x":317,"y":465},"to":{"x":317,"y":467},"day":17},{"from":{"x":317,"y":467},"to":{"x":315,"y":472},"day":17}]}
