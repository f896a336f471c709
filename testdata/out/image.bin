[@VERSION@] boot codeRV