##fileformat=VCFv4.2
##contig=<ID=1A>
##INFO=<ID=AC,Number=A,Type=Integer,Description="Allele count">
##FORMAT=<ID=GT,Number=1,Type=String,Description="Genotype">
##FORMAT=<ID=DP,Number=1,Type=Integer,Description="Reads">
#CHROM	POS	ID	REF	ALT	QUAL	FILTER	INFO	FORMAT	magnirostris
1A	5	rs7	ACA	A	75	PASS	AC=2	GT:DP	1/1:14
Z	2	.	A	C	40	PASS	AC=1	GT:DP	0/1:9
