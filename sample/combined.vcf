##fileformat=VCFv4.3
##contig=<ID=1A,length=20>
##contig=<ID=Z,length=10>
##INFO=<ID=AC,Number=A,Type=Integer,Description="Copies of each alternative, in all birds">
##FORMAT=<ID=GT,Number=1,Type=String,Description="Call">
##FORMAT=<ID=AD,Number=R,Type=Integer,Description="Reads of each allele">
##FORMAT=<ID=PL,Number=G,Type=Integer,Description="Likelihood of each genotype">
##FORMAT=<ID=DP,Number=1,Type=Integer,Description="Reads">
#CHROM	POS	ID	REF	ALT	QUAL	FILTER	INFO	FORMAT	fortis	scandens	magnirostris
1A	3	rs7	GCA	G	75	PASS	AC=4	GT:AD:PL:DP	0/1:0,5:400,260,240:.	./1:1,3:.:.	1/1:.:.:14
1A	5	.	A	G	52	PASS	AC=1	GT	0|1	./.	.
1A	8	.	C	T	61	PASS	AC=1	GT:AD:PL	0/1:0,8:400,150,130	./0:1,0:.	.:.:.
Z	2	.	A	C	40	PASS	AC=1	GT:DP	.:.	.:.	0/1:9
Z	5	.	GT	G	48	PASS	AC=1	GT:AD:PL	0/0:12,0:0,36,410	1:0,6:220,0	.:.:.
