เ๚ก:iัRB	€8z๊ผNภvฺD1Tไ]๊Xป็ํ ทÝP’