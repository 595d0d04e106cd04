# Buyer Packing Schemes

An HTTP service where merchandisers define each buyer's order dimensions and carton rules, and finished garment counts become numbered packing lists.
