##fileformat=VCFv4.3
##contig=<ID=1A,length=20>
##contig=<ID=Z,length=10>
##INFO=<ID=AC,Number=A,Type=Integer,Description="Copies of each alternative, in all birds">
##FORMAT=<ID=GT,Number=1,Type=String,Description="Call">
##FORMAT=<ID=AD,Number=R,Type=Integer,Description="Reads of each allele">
##FORMAT=<ID=PL,Number=G,Type=Integer,Description="Likelihood of each genotype">
#CHROM	POS	ID	REF	ALT	QUAL	FILTER	INFO	FORMAT	fortis	scandens
Z	8	.	TT	T	48	PASS	AC=1	GT:AD:PL	0/0:12,0:0,36,410	1:0,6:220,0
1A	7	.	ACA	ATA,A	61	PASS	AC=1,2	GT:AD:PL	1/2:0,8,5:400,150,130,260,0,240	./2:1,0,3:.
1A	13	.	G	A	35	PASS	AC=1	GT	0/1	0/0
1A	5	.	A	G	52	PASS	AC=1	GT	0|1	./.
