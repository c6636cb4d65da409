id,name
ann,Ann Lee
bo,Bo Ray
cy,Cy Okafor
